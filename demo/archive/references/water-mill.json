{"id": "water-mill", "trees": ["mill-1", "mill-2"], "first_year": 1410, "last_year": 1590, "widths": [2.13, 1.61, 0.95, 1.24, 1.13, 1.77, 1.89, 1.4, 1.75, 1.95, 2.14, 2.62, 3.3, 3.31, 3.43, 3.88, 2.66, 2.39, 4.56, 3.56, 1.4, 1.88, 1.46, 2.16, 1.9, 1.22, 1.47, 1.41, 2.45, 3.09, 1.59, 3.18, 3.75, 1.94, 2.66, 3.04, 2.52, 1.18, 1.24, 2.23, 1.58, 1.8, 2.26, 1.29, 1.03, 1.09, 1.87, 1.53, 2.04, 2.36, 1.82, 1.13, 1.19, 2.41, 1.64, 1.51, 1.81, 2.97, 1.68, 2.28, 2.51, 1.36, 1.38, 1.01, 2.17, 1.63, 0.88, 1.34, 0.87, 1.78, 1.06, 1.42, 1.0, 1.31, 1.36, 0.86, 1.75, 1.48, 1.0, 0.54, 1.56, 1.37, 1.05, 1.57, 1.91, 2.21, 1.61, 2.52, 1.77, 1.86, 1.76, 2.33, 1.39, 0.95, 2.42, 1.45, 2.29, 3.24, 1.26, 0.99, 1.51, 1.14, 1.15, 1.78, 1.32, 1.21, 1.42, 1.53, 1.44, 1.57, 1.44, 1.04, 0.98, 1.75, 1.22, 1.42, 1.46, 1.52, 1.52, 0.54, 0.96, 1.53, 2.45, 2.5, 1.2, 0.94, 0.88, 1.73, 1.52, 0.8, 1.71, 2.36, 1.28, 0.94, 1.27, 1.54, 1.02, 0.58, 1.58, 1.79, 1.05, 1.09, 1.37, 1.45, 1.64, 1.75, 1.65, 1.26, 1.3, 1.52, 1.5, 1.59, 1.71, 1.19, 1.21, 0.94, 1.36, 1.75, 1.37, 1.54, 1.17, 0.99, 0.65, 1.23, 0.99, 0.82, 0.82, 0.83, 1.21, 1.14, 0.84, 1.56, 1.64, 1.0, 0.78, 0.66, 0.53, 0.95, 0.77, 0.65, 0.78]}
