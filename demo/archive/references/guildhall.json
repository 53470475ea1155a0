{"id": "guildhall", "trees": ["guild-1", "guild-2"], "first_year": 1320, "last_year": 1475, "widths": [1.13, 2.16, 3.13, 2.76, 2.88, 1.51, 2.45, 2.76, 2.27, 2.04, 2.73, 2.07, 2.58, 2.24, 1.95, 2.17, 2.02, 2.24, 1.73, 2.32, 2.26, 2.32, 3.97, 2.27, 1.35, 1.21, 2.21, 2.96, 2.47, 2.82, 1.98, 1.48, 3.46, 1.98, 1.14, 1.26, 2.72, 3.11, 1.07, 1.19, 2.05, 1.25, 2.11, 2.22, 1.76, 3.16, 1.3, 1.56, 1.56, 1.76, 2.3, 0.93, 1.17, 0.69, 1.11, 0.93, 1.43, 2.03, 1.91, 1.82, 1.65, 1.43, 0.95, 1.79, 2.26, 1.86, 2.79, 1.42, 2.24, 1.65, 1.9, 2.14, 1.85, 2.44, 1.13, 0.94, 1.24, 0.98, 1.5, 1.63, 1.96, 2.1, 2.83, 1.76, 2.0, 0.96, 1.28, 2.1, 1.83, 2.14, 1.61, 1.3, 0.8, 1.29, 1.85, 1.16, 1.42, 2.41, 2.83, 1.48, 1.52, 2.06, 2.91, 1.86, 1.67, 1.78, 1.65, 1.38, 1.94, 1.85, 0.67, 0.97, 0.86, 1.18, 1.24, 1.33, 1.99, 1.97, 1.57, 1.24, 1.88, 1.77, 1.85, 1.5, 1.13, 1.12, 0.83, 0.97, 0.77, 1.39, 0.82, 1.46, 1.06, 0.77, 0.89, 0.96, 1.28, 1.13, 1.38, 1.16, 1.09, 1.21, 1.22, 1.41, 0.91, 0.93, 1.3, 1.64, 1.25, 0.81, 1.05, 0.72, 0.83, 0.79, 1.25, 1.67]}
