// Sorts irises, for a grower who minds most if a virginica is sold as a versicolor.

import discriminant { Cost, Example, Model, Options, Projection }
import ./iris { Species }

fn main() {
  flowers = iris.examples()
  options = Options<Species> {
    costs: [Cost { actual: :virginica, decided: :versicolor, amount: 10.0 }],
  }

  model = discriminant.fit(flowers, options)
  print_classes(model)

  Console.print("\nNew flowers")
  print_verdict(model, [5.0, 3.4, 1.5, 0.2])
  print_verdict(model, [6.2, 2.8, 4.9, 1.6])
  print_verdict(model, [5.0, 4.5, 6.0, 0.2])

  Console.print("\nSeparating axes")
  projection = model.projection(2)
  for axis in projection.axes {
    Console.print("{percent(axis.share)} of the separation, with weights {rounded(axis.weights)}")
  }

  print_plot(projection, flowers)

  Console.print("\nExpected confusions, with a line for each actual species")
  Console.print(discriminant.cross_validate(flowers, options).format(species => species.name))
}

fn print_classes(model: Model<Species>) {
  Console.print("Kept: {model.kept().map(at => iris.measurement_names[at]).join(", ")}")
  for class in model.classes {
    shared = percent(class.shared_fraction)
    Console.print(
      "{class.label} is centered on {rounded(class.center)}, and shares {shared} of its spread"
    )
  }
}

fn print_verdict(model: Model<Species>, measurements: [F64]) {
  verdict = model.classify(measurements)
  outcome = match verdict.decision {
    :label(species) => "{species}, with probability {percent(verdict.probability(species))}"
    :unfamiliar => "unfamiliar"
  }

  Console.print("{rounded(measurements)} is sorted as {outcome}")
}

// The first axis runs across from -10 to 10, and the second runs up from -3 to 3.
fn print_plot(projection: Projection, flowers: [Example<Species>]) {
  var canvas = [[" "; 81]; 13]
  for flower in flowers {
    [across, up] = projection.place(flower.measurements) else panic("the irises have two axes")
    row = (6.0 - up * 2.0).round().to_int_clamped(0, 12)
    column = (40.0 + across * 4.0).round().to_int_clamped(0, 80)
    canvas[row][column] = mark(flower.label)
  }

  for row in canvas { Console.print("|{row.join("")}|") }
  Console.print(Species.all.map(species => "{mark(species)} {species}").join("   "))
}

table mark(species: Species) -> Str {
  :setosa     => "o"
  :versicolor => "+"
  :virginica  => "#"
}

fn percent(fraction: F64) -> Text { "{(fraction * 100.0).to_fixed(1)}%" }

fn rounded(values: [F64]) -> Text { "({values.map(value => value.to_fixed(2)).join(", ")})" }
