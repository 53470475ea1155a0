# A made-up tie beam, whose outermost ring grew in 1487. Widths in mm, innermost first.
5.75
5.14
6.11
3.45
4.37
2.54
2.91
3.18
3.32
3.70
3.15
2.40
1.67
2.47
2.46
2.05
2.37
2.25
3.32
2.01
2.94
3.59
3.80
1.66
1.58
2.08
2.55
1.67
2.24
1.88
1.16
?
1.21
2.37
1.60
1.08
1.97
2.36
2.14
2.45
2.06
1.71
2.71
2.34
1.90
2.02
0.77
0.77
1.04
1.61
1.09
1.39
1.25
1.21
1.21
1.42
2.66
1.67
?
2.71
2.18
1.44
1.21
1.57
0.93
0.86
1.32
1.27
1.68
1.71
1.23
0.63
0.69
0.79
0.98
0.76
0.53
0.84
0.73
1.57
0.94
1.07
0.88
1.09
0.96
0.64
0.91
1.26
