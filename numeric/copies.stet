// Tells copies of an example from separate specimens that agree.
//
// A copy says nothing new, so counting it makes a class seem far better known than it is. But where
// values are coarse, how often they agree is the very thing to learn. So equal examples are taken
// for copies unless there's a sign that specimens can agree by chance. README.md lists the signs.

import ./distinct { Bits }

// A variable with fewer different values than this is coarse, as a yes or no is.
const fine_value_count = 5

// A class's roster has the numbers of its examples. Returns the rosters without the copies.
// `value` is given an example's number and a variable.
pub fn without_copies(
  rosters: [List<Int>],
  dimensions: Size,
  value: fn(Int, Int) -> F64,
) -> List<List<Int>> {
  all_differ = rosters.all(roster => {
    distinct.surely_differ(roster.size, dimensions, (row, at) => value(roster[row], at))
  })

  if all_differ { return copy rosters }

  firsts = rosters.map(roster => {
    distinct.first_rows(roster.size, dimensions, (row, at) => value(roster[row], at))
  })

  all_keys = firsts.flat_map(of_class => of_class.keys())
  if every at in 0..dimensions { Set.of(all_keys.map(key => key[at])).size < fine_value_count } {
    return copy rosters
  }

  var class_counts = Map<Bits, Int>()
  for key in take all_keys { class_counts.increment(key) }
  List.filled_by(rosters.size, class => {
    roster = rosters[class]
    keys = firsts[class].keys()
    are_real = keys.size == roster.size
      or keys.size < 2
      or keys.any(key => class_counts.get(key) != 1)
      or nearly_agree(keys)
    if are_real { roster } else { firsts[class].map((_, row) => roster[row]) }
  })
}

// Says whether two of these keys, which all differ, do so in just one place.
fn nearly_agree(keys: [Bits]) -> Bool {
  if keys.size < 2 { return false }

  size = keys[0].size
  if size == 1 { return true }

  // Two such keys agree in the whole of one half.
  halves = keys.map(key => [copy key[..size / 2], copy key[size / 2..]])
  [0, 1].any(same => halves.group_by(pair => pair[same]).any((_, alike) => {
    // allow(may-not-terminate): each call halves the keys' size.
    nearly_agree(alike.map(pair => pair[1 - same]))
  }))
}
