const gap = F64.nan()

const rows = [[gap, gap], [0.0, 1.0], [gap, 1.0], [-0.0, 1.0], [-gap, 1.0], [1.0, 0.0]]

fn value(row: Int, at: Int) -> F64 { rows[row][at] }

test "zeros are equal, and so are gaps, and an example that's all gaps is passed over" {
  expect first_rows(rows.size, 2, value).values() == [1, 2, 5]
  expect surely_differ(3, 2, value) and not surely_differ(4, 2, value)
}

expect first_rows(rows.size, 2, value, enough: 2).values() == [1, 2]
