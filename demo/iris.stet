// The 150 iris flowers of Fisher's 1936 paper, measured in centimeters.

import discriminant { Example }

pub type Species = setosa | versicolor | virginica

pub const measurement_names = ["sepal length", "sepal width", "petal length", "petal width"]

const table_text: Str = embed "iris.csv"

pub fn examples() -> List<Example<Species>> { table_text.lines()[1..].map(parse_flower) }

fn parse_flower(line: Str) -> Example<Species> {
  cells = line.split(',').list()
  Example {
    label: Species.from_name(cells[0]) else panic("iris.csv has an unknown species"),
    measurements: cells[1..].map(cell => cell.to_float() else panic("iris.csv has a bad number")),
  }
}
