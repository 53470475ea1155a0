{"id": "abbey-nave", "trees": ["abbey-1", "abbey-2", "abbey-3"], "first_year": 1350, "last_year": 1510, "widths": [2.42, 1.82, 3.37, 2.7, 2.38, 2.33, 1.91, 1.67, 1.1, 1.42, 1.95, 1.62, 1.79, 2.47, 2.84, 2.89, 2.36, 1.9, 2.23, 2.42, 3.17, 0.92, 1.75, 1.49, 2.29, 2.22, 2.21, 3.14, 2.45, 2.5, 2.63, 2.1, 2.07, 2.21, 2.92, 1.7, 3.24, 2.43, 2.3, 1.85, 2.25, 2.22, 1.75, 2.09, 1.5, 1.39, 1.63, 1.86, 1.87, 1.32, 2.12, 1.97, 2.98, 1.48, 1.79, 1.25, 1.59, 2.51, 1.93, 2.34, 1.98, 1.88, 1.13, 2.0, 2.13, 1.84, 1.64, 2.48, 2.42, 1.64, 1.78, 2.14, 1.71, 2.02, 1.77, 1.59, 1.23, 1.11, 2.19, 1.46, 0.92, 1.12, 0.91, 1.25, 1.48, 1.02, 1.28, 1.71, 1.64, 1.86, 1.31, 1.73, 1.86, 2.69, 1.67, 1.71, 0.93, 0.88, 0.69, 1.3, 1.09, 1.37, 1.42, 1.89, 1.17, 1.34, 2.96, 1.25, 1.32, 1.64, 1.37, 1.09, 1.06, 1.59, 0.99, 1.18, 1.12, 1.24, 1.25, 1.25, 1.09, 1.05, 0.78, 1.05, 1.59, 1.24, 1.11, 1.0, 0.67, 0.99, 0.97, 1.11, 0.72, 1.24, 0.92, 0.83, 1.65, 1.13, 0.76, 0.84, 1.44, 1.19, 1.58, 1.32, 1.37, 1.29, 1.17, 1.65, 1.61, 0.63, 1.28, 1.49, 1.24, 1.12, 1.3, 0.79, 1.4, 1.76, 0.9, 0.96, 1.27]}
