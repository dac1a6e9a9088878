
2508389185 18079 33 2 3369
