{"id": "tithe-barn", "trees": ["barn-1", "barn-2"], "first_year": 1385, "last_year": 1540, "widths": [1.51, 3.69, 2.65, 1.95, 2.39, 2.43, 2.88, 2.72, 3.43, 1.75, 1.78, 2.11, 2.02, 1.44, 1.37, 3.35, 3.04, 3.01, 1.52, 1.59, 1.56, 2.62, 3.24, 2.14, 2.74, 3.46, 2.07, 1.19, 2.64, 2.1, 1.64, 1.75, 1.9, 2.88, 1.86, 1.83, 2.69, 2.85, 1.64, 1.77, null, null, 2.14, 3.25, 1.75, 1.21, 1.21, 1.71, 1.83, 2.37, 1.46, 1.91, 3.22, 1.25, 1.83, 1.87, 2.07, 2.08, 3.73, 1.85, 1.45, 1.27, 0.85, 1.12, 1.58, 1.27, 1.89, 1.63, 1.19, 0.91, 1.74, 2.65, 1.54, 2.02, 2.22, 1.85, 0.79, 1.04, 1.98, 1.34, 1.52, 1.11, 1.63, 1.66, 2.95, 1.52, 1.08, 0.97, 1.33, 1.53, 1.62, 1.04, 1.16, 0.87, 1.21, 0.91, 0.95, 0.95, 1.39, 1.07, 0.89, 1.67, 1.11, 0.79, 1.06, 1.46, 1.16, 0.97, 1.78, 1.74, 1.52, 1.67, 1.68, 1.4, 0.7, 1.1, 1.4, 1.09, 0.87, 1.88, 0.77, 1.35, 1.69, 1.21, 1.85, 2.11, 1.22, 1.38, 1.56, 0.77, 0.92, 1.21, 1.29, 1.23, 1.34, 1.17, 1.32, 1.64, 1.25, 1.0, 0.89, 1.72, 1.58, 1.02, 0.62, 1.08, 1.02, 1.54, 1.51, 1.18, 1.93, 0.53, 1.06, 0.82, 1.08, 2.45]}
