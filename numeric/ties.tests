expect first_best([1.0, 5.0, 5.0 + 1e-12, 2.0], 10) == 1
expect first_best([1.0, 5.0, 5.009], 10) == 1
expect first_best([1.0, 5.0, 5.011], 10) == 2
expect first_best([-F64.infinity(); 2], 10) == 0
expect level([1.0, 5.0, 5.0 + 1e-12, 1.0 - 1e-12, 4.5]) == [-4.0, 0.0, 0.0, -4.0, -0.5]
expect level([-F64.infinity(), 2.0]) == [-F64.infinity(), 0.0]
expect is_clearly_above(1e6 + 2e-3, 1e6) and not is_clearly_above(1e6 + 5e-4, 1e6)
expect is_negligible(1e-9) and not is_negligible(2e-9)
expect Precision.exact.is_above(1.0 + 1e-12, 1.0) and not Precision.near.is_above(1.0 + 1e-12, 1.0)
expect not each(Precision.all).is_above(1.0, 1.0)
