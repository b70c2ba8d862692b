// Ways to read the tallies.
import ../../share/town { Place }
import ../../src/results { Tallies }

// The percentage of those with a say who keep two places together, or none if nobody has a say.
// It's rounded down, so that 100% means all of them.
fn share(tallies: Tallies, a: Place, b: Place) -> Int? {
  spec count = tallies.together[a][b]
  spec says = tallies.with_a_say[a][b]
  claim (result is none) == (says == 0)
  claim if result is some(percent) and 0 <= count <= says {
    percent * says <= count * 100 < (percent + 1) * says
  }

  (keeping, with_a_say) = (tallies.together[a][b], tallies.with_a_say[a][b])
  if with_a_say == 0 { none } else { keeping * 100 / with_a_say }
}

// How many residents keep two places together, out of how many with a say, and the share of that.
pub data Pair { first: Place, second: Place, together: Int, with_a_say: Int, share: Int }

// This is none if nobody has a say.
pub fn pair(tallies: Tallies, first: Place, second: Place) -> Pair? {
  Pair {
    first,
    second,
    together: tallies.together[first][second],
    with_a_say: tallies.with_a_say[first][second],
    share: try share(tallies, first, second),
  }
}

// The pairs that anyone has kept together: those that most have first, and then by share.
pub fn pairs(tallies: Tallies) -> List<Pair> {
  var found = List<Pair>()
  for first, counts in tallies.together {
    for second in first + 1..counts.size {
      if counts[second] > 0 and pair(tallies, first, second) is some(kept) { found.push(kept) }
    }
  }

  found.sorted_by(it => (-it.together, -it.share))
}

// How the other places stand with one.
pub data Partners {
  kept_with: List<Pair> = [],  // The partner is `second`. They go by share, and then by how many.
  with_no_say: List<Place> = [],
}

pub fn partners(tallies: Tallies, place: Place) -> Partners {
  var found = Partners {}
  for other in 0..tallies.together.size {
    if other == place { continue }
    match pair(tallies, place, other) {
      some(it) => if it.together > 0 { found.kept_with.push(it) }
      none => found.with_no_say.push(other)
    }
  }

  found.kept_with.sort_by(it => (-it.share, -it.together))
  found
}

// A resident has a say on a place and itself just if she placed it.
pub fn is_nothing_filled_in(tallies: Tallies) -> Bool {
  for place, says in tallies.with_a_say {
    if says[place] != tallies.residents { return false }
  }

  true
}

// Groups in which every two places have a share of at least `least`, the largest first. A place
// that would fit two groups goes with its closest partner.
pub fn communities(tallies: Tallies, least: Int) -> List<List<Place>> {
  var groups: List<List<Place>> = List.filled_by(tallies.together.size, place => [place])
  var group_of: List<Size> = List.filled_by(tallies.together.size, place => place)
  for closest in pairs(tallies).sorted_by(it => -it.share) {
    (kept, joining) = (group_of[closest.first], group_of[closest.second])
    if kept == joining { continue }
    are_close = groups[kept].all(a => groups[joining].all(b => {
      share(tallies, a, b) is some(percent) and percent >= least
    }))

    if not are_close { continue }
    for place in replace(edit groups[joining], []) {
      groups[kept].push(place)
      group_of[place] = kept
    }
  }

  groups
    .filter(group => group.size > 1)
    .map(group => group.sorted())
    .sorted_by(group => -group.size)
}

// The fewest residents who keep any two of a group's places together.
pub fn least_support(tallies: Tallies, group: [Place]) -> Int {
  claim every a in group {
    every b in group { a == b or result <= tallies.together[a][b] }
  }

  claim any a in group {
    any b in group { a != b and result == tallies.together[a][b] }
  }

  counts = group.flat_map(a => group.filter(b => b != a).map(b => tallies.together[a][b]))
  counts.min() else panic("a group has at least two places")
}

// Of ten residents, eight keep 1 with 2, seven keep 0 with 1, and five keep all three.
const example = Tallies {
  residents: 10,
  together: [[10, 7, 5, 0], [7, 10, 8, 0], [5, 8, 10, 0], [0, 0, 0, 10]],
  with_a_say: List.filled(4, List.filled(4, 10)),
}

expect pairs(example).map(it => (it.first, it.second, it.together))
  == [(1, 2, 8), (0, 1, 7), (0, 2, 5)]

expect communities(example, 50) == [[0, 1, 2]]
expect communities(example, each(60, 70, 80)) == [[1, 2]]
expect communities(example, 90).is_empty()
expect least_support(example, [0, 1, 2]) == 5 and least_support(example, [1, 2]) == 8
expect share(Tallies { residents: 300, together: [[199]], with_a_say: [[200]] }, 0, 0) == 99

test "pairs go by how many keep them together, and groups and partners by their share" {
  var tallies = copy example
  (tallies.with_a_say[0][1], tallies.with_a_say[1][0]) = (7, 7)
  expect pairs(tallies).map(it => (it.together, it.share)) == [(8, 80), (7, 100), (5, 50)]
  expect communities(tallies, 70) == [[0, 1]]
  expect partners(tallies, 1).kept_with.map(it => (it.second, it.together, it.with_a_say))
    == [(0, 7, 7), (2, 8, 10)]
}
