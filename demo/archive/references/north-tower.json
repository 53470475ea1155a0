{"id": "north-tower", "trees": ["tower-1"], "first_year": 1300, "last_year": 1500, "widths": [1.33, 3.17, 1.58, 1.93, 1.33, 1.41, 3.99, 3.71, 2.73, 3.19, 1.75, 1.49, 1.16, 1.16, 2.09, 1.46, 1.86, 1.07, 0.95, 1.6, 2.74, 2.68, 1.85, 0.78, 1.72, 3.16, 2.62, 3.45, 4.0, 3.97, 2.23, 3.03, 3.45, 1.36, 2.16, 1.17, 1.41, 1.98, 1.22, 0.85, 2.26, 2.41, 5.07, 0.86, 1.73, 4.2, 5.49, 2.36, 1.94, 1.91, 2.78, 2.69, 3.27, 1.28, 1.86, 1.4, 1.93, 1.89, 1.9, 2.44, 1.87, 1.53, 3.16, 1.91, 2.37, 3.87, 2.42, 2.05, 0.93, 0.91, 1.81, 1.1, 4.77, 1.14, 2.51, 1.77, 0.84, 1.15, 1.43, 1.25, 1.54, 1.85, 1.11, 2.19, 1.57, 1.12, 2.85, 1.11, 1.78, 2.72, 1.78, 1.64, 2.05, 1.53, 1.62, 0.64, 1.58, 0.96, 0.72, 1.7, 1.33, 3.14, 3.02, 2.53, 1.09, 1.6, 2.92, 2.19, 1.21, 4.65, 2.49, 1.28, 0.67, 1.67, 1.55, 1.29, 2.75, 1.52, 2.17, 2.16, 1.24, 2.54, 4.28, 1.01, 0.64, 0.82, 0.53, 1.17, 0.76, 1.22, 1.37, 0.61, 0.59, 0.53, 1.36, 0.81, 0.95, 1.33, 1.54, 1.44, 1.24, 1.17, 1.64, 1.11, 1.02, 0.61, 0.54, 1.58, 0.88, 0.79, 0.88, 0.71, 0.49, 0.65, 1.13, 1.37, 1.63, 0.87, 0.74, 2.06, 1.41, 0.63, 0.36, 0.56, 1.73, 0.7, 1.13, 1.4, 1.1, 1.14, 0.65, 0.48, 1.21, 0.72, 1.59, 0.54, 0.65, 0.87, 1.11, 0.66, 0.92, 1.26, 0.51, 1.09, 0.65, 0.44, 0.92, 0.32, 0.44, 0.45, 0.47, 0.62, 1.39, 1.1, 1.97, 0.83, 0.74, 1.95, 1.57, 1.11, 0.89]}
