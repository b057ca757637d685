expect first_best([1.0, 5.0, 5.0 + 1e-12, 2.0], 10) == 1
expect first_best([1.0, 5.0, 5.009], 10) == 1
expect first_best([1.0, 5.0, 5.011], 10) == 2
expect first_best([-F64.infinity(); 2], 10) == 0
expect level([1.0, 5.0, 5.0 + 1e-12, 1.0 - 1e-12, 4.5]) == [-4.0, 0.0, 0.0, -4.0, -0.5]
expect level([-F64.infinity(), 2.0]) == [-F64.infinity(), 0.0]
