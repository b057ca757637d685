// Tells copies of an example from separate specimens that agree.
//
// A copy says nothing new, so counting it makes a class seem far better known than it is. But where
// values are coarse, how often they agree is the very thing to learn. So equal examples are taken
// for copies unless there's a sign that specimens can agree by chance. README.md lists the signs.

import ./sample { is_blank }

// A variable with fewer different values than this is coarse, as a yes or no is.
const fine_value_count = 5

// Takes the numbers of each class's examples, and returns them without those that are copies.
pub fn left_out_of(
  classes: [List<Int>],
  dimensions: Size,
  value: fn(Int, Int) -> F64,
) -> List<List<Int>> {
  if classes.all(members => surely_differ(members, dimensions, value)) { return copy classes }

  firsts = classes.map(members => first_of_each(members, dimensions, value))
  distinct = firsts.flat_map(of_class => of_class.keys())
  if every at in 0..dimensions { Set.of(distinct.map(key => key[at])).size < fine_value_count } {
    return copy classes
  }

  var class_counts = Map<List<u64>, Int>()
  for key in take distinct { class_counts.increment(key) }
  List.filled_by(classes.size, at => {
    keys = firsts[at].keys()
    are_real = keys.size == classes[at].size
      or keys.size < 2
      or keys.any(key => class_counts.get(key) != 1)
      or nearly_agree(keys)
    if are_real { classes[at] } else { firsts[at].values() }
  })
}

// Most studies have no equal examples, and hashes show that in a fraction of the time.
fn surely_differ(members: [Int], dimensions: Size, value: fn(Int, Int) -> F64) -> Bool {
  hashes = members.map(member => {
    var hash = u64(0)
    for at in 0..dimensions {
      hash = (hash ^ (hash >> 32) ^ bits_of(value(member, at))) *% 0x9e37_79b9_7f4a_7c15
    }

    hash
  })

  Set.of(hashes).size == members.size
}

// Returns the first example with each set of values, and none that's blank.
fn first_of_each(
  members: [Int],
  dimensions: Size,
  value: fn(Int, Int) -> F64,
) -> Map<List<u64>, Int> {
  var firsts = Map<List<u64>, Int>()
  for member in members {
    point = List.filled_by(dimensions, at => value(member, at))
    if not is_blank(point) { _ = firsts.get_or_insert(point.map(bits_of), member) }
  }

  firsts
}

// Equal values have the same bits, and so do all gaps. Adding 0 turns -0 into 0.
pub fn bits_of(value: F64) -> u64 {
  if value.is_nan() { F64.nan().bits() } else { (value + 0.0).bits() }
}

// Says whether two of these keys, which all differ, do so in just one place.
fn nearly_agree(keys: [List<u64>]) -> Bool {
  if keys.size < 2 { return false }

  size = keys[0].size
  if size == 1 { return true }

  // Two such keys agree in the whole of one half.
  halves = keys.map(key => [copy key[..size / 2], copy key[size / 2..]])
  [0, 1].any(same => halves.group_by(pair => pair[same]).any((_, alike) => {
    // allow(may-not-terminate): each call halves the keys' size.
    nearly_agree(alike.map(pair => pair[1 - same]))
  }))
}
