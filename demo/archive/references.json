{"references": [
  {"id": "abbey-nave", "latitude": 52.28, "longitude": -1.58},
  {"id": "abbey-roofs", "latitude": 52.28, "longitude": -1.58},
  {"id": "tithe-barn", "latitude": 52.05, "longitude": -1.3},
  {"id": "guildhall", "latitude": 52.63, "longitude": -0.9},
  {"id": "water-mill", "latitude": 51.75, "longitude": -2.45},
  {"id": "north-tower", "latitude": 54.0, "longitude": -1.1}
]}
