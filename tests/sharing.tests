import discriminant {
  Blend, Example, Options, cross_validate, default_blends, fit, linear, quadratic,
}
import random
import ../demo/iris { Species }
import ./helpers { Signal, cloud, drawn, label_of, mean_over, noise, on_a_line, right_share }

// The probabilities of virginica that R's MASS package gives for flowers 71, 84 and 134.
test "linear and quadratic fits give the published probabilities for Fisher's irises" {
  (blend, published) =
    each((linear, [0.7468, 0.8566, 0.2706]), (quadratic, [0.6641, 0.8457, 0.3950]))
  flowers = iris.examples()
  model = fit(flowers, Options<Species> { blends: [blend] })
  for at, number in [71, 84, 134] {
    verdict = model.classify(flowers[number - 1].measurements)
    expect verdict.probability(:virginica).is_near(published[at], 1e-4)
  }
}

test "a quadratic fit reports each class's own correlations" {
  setosa = fit(iris.examples(), Options<Species> { blends: [quadratic] }).classes[0]
  expect setosa.correlations[0][1].is_near(0.7425, 1e-4) and setosa.correlations[2][2] == 1.0
}

test "classes with the same spread share most of it" {
  var rng = random.new(each(0..10))
  examples =
    cloud(edit rng, "a", 30, [0.0; 4], [1.0; 4]) + cloud(edit rng, "b", 30, [2.0; 4], [1.0; 4])
  expect fit(examples).classes[0].shared_fraction > 0.5
}

test "classes with different spreads keep their own, but a small one borrows" {
  var rng = random.new(each(0..10))
  model = fit(
    cloud(edit rng, "tight", 60, [0.0; 2], [0.1; 2])
      + cloud(edit rng, "wide", 60, [9.0, 0.0], [2.0; 2])
      + cloud(edit rng, "rare", 2, [0.0, 9.0], [1.0; 2])
  )

  expect model.classes[0].shared_fraction < 0.05
  expect model.classes[2].shared_fraction >= 0.75
  expect model.classify([0.0, 9.0]).decision == :label("rare")
  expect model.classify([-1.0, -1.0]).decision == :unfamiliar
}

test "spreads are shrunk when there are more measurements than examples" {
  var rng = random.new(1)
  model = fit(
    cloud(edit rng, "a", 5, [0.0; 20], [1.0; 20]) + cloud(edit rng, "b", 5, [2.0; 20], [1.0; 20]),
    Options<Text> { selection: :keep_all },
  )

  expect model.blend.shrinkage >= 0.5
  expect model.classify([2.0; 20]).decision == :label("b")
}

test "the simplest blend is chosen when no example can be left out" {
  model = fit(on_a_line("a", [1.0, 2.0]) + on_a_line("b", [9.0]))
  expect model.blend == Blend { sharing: :pooled, shrinkage: 1.0 }
}

test "the default blends reach from linear to quadratic" {
  expect default_blends.size == 48 and default_blends.has(linear) and default_blends.has(quadratic)
}

test "a count that's 0 in all of one class doesn't hand that class the other's specimens" {
  // The lengths alone sort 93% correctly. One long example in five also has a spot.
  var rng = random.new(1)
  var examples = cloud(edit rng, "short", 40, [0.0, 0.0], [1.0, 0.0])
    + cloud(edit rng, "long", 32, [3.0, 0.0], [1.0, 0.0])
    + cloud(edit rng, "long", 8, [3.0, 1.0], [1.0, 0.0])
  expect fit(examples).classify([3.0, 0.0]).decision == :label("long")
}

// A length that sorts most specimens, and two counts that are often 0.
fn with_counts(edit rng: random.Rng, rates: [List<F64>], size: Size) -> List<Example<Text>> {
  List.filled_by(size * rates.size, at => {
    class = at % rates.size
    counts = rates[class].map(rate => if rng.chance(rate) { F64(rng.between(1, 3)) } else { 0.0 })
    Example { label: label_of(class), measurements: counts + [3.0 * F64(class) + rng.normal()] }
  })
}

test "the default fit never sorts new specimens far worse than a linear one" (seed: u32) {
  var rng = random.new(seed)
  rates = List.filled_by(rng.between(2, 4), _ => {
    List.filled_by(2, _ => if rng.chance(0.4) { 0.0 } else { rng.float() / 2.0 })
  })

  (examples, specimens) = (with_counts(edit rng, rates, 150), with_counts(edit rng, rates, 300))
  options = Options<Text> { limit: :unlimited }
  of_linear = right_share(fit(examples, Options { ..options, blends: [linear] }), specimens)
  expect right_share(fit(examples, options), specimens) > of_linear - 0.15
}

test "classes that differ only in spread, or in a difference beside noise, are sorted well" {
  (signal, size, noise_count, least) =
    each((Signal.spread, 50, 0, 0.87), (Signal.difference, 30, 10, 0.96))
  share = mean_over(50, (edit rng) => {
    examples = drawn(
      edit rng,
      [size; 2],
      (edit r, class) => signal.draw(edit r, class) + noise(edit r, noise_count),
    )
    specimens = drawn(
      edit rng,
      [100; 2],
      (edit r, class) => signal.draw(edit r, class) + noise(edit r, noise_count),
    )
    right_share(fit(examples), specimens)
  })

  expect share >= least
}
