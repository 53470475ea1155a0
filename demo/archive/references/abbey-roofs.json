{"id": "abbey-roofs", "trees": ["abbey-2", "abbey-3", "abbey-4"], "first_year": 1340, "last_year": 1530, "widths": [2.25, 3.11, 3.82, 1.63, 2.22, 2.17, 2.16, 2.47, 2.24, 2.16, 1.94, 1.95, 3.48, 2.19, 1.85, 1.83, 2.03, 1.99, 1.16, 1.49, 2.61, 2.09, 1.9, 2.67, 2.31, 2.8, 1.72, 2.16, 1.77, 2.1, 2.51, 0.98, 1.93, 1.29, 2.01, 1.2, 1.27, 2.1, 1.91, 1.77, 2.38, 1.93, 1.65, 2.52, 1.94, 1.55, 2.91, 1.81, 2.05, 1.79, 1.62, 2.01, 2.35, 1.92, 1.79, 1.15, 1.68, 1.4, 1.47, 0.99, 1.34, 1.93, 2.54, 1.66, 2.33, 1.45, 1.85, 2.58, 1.6, 2.7, 1.87, 1.49, 0.63, 1.73, 1.47, 1.51, 2.2, 1.82, 2.05, 1.24, 1.56, 1.84, 2.29, 1.61, 1.3, 1.67, 1.74, 1.66, 1.94, 1.62, 0.91, 0.97, 1.06, 1.61, 1.35, 1.41, 1.45, 1.32, 1.72, 1.99, 1.7, 1.82, 1.94, 1.66, 1.42, 1.62, 0.93, 1.0, 0.82, 1.54, 1.01, 1.19, 0.9, 1.08, 1.19, 1.57, 1.84, 1.4, 1.81, 1.63, 1.44, 1.28, 1.13, 1.77, 0.89, 1.02, 1.4, 1.51, 1.52, 2.13, 1.35, 0.91, 0.86, 0.82, 1.37, 1.2, 0.95, 1.02, 0.67, 1.08, 0.73, 0.99, 0.64, 0.98, 1.09, 0.78, 1.12, 1.16, 0.92, 0.89, 1.18, 1.24, 1.41, 1.17, 1.84, 1.89, 1.29, 1.32, 1.35, 0.89, 1.36, 1.46, 0.97, 0.97, 1.8, 0.76, 0.93, 1.67, 0.78, 1.08, 1.47, 1.23, 1.13, 1.15, 0.86, 0.97, 1.0, 1.22, 1.21, 1.24, 1.14, 0.89, 1.12, 0.77, 1.04, 0.79, 1.62, 1.59, 1.1, 0.67, 1.01]}
