// Ways to read the tallies.
import ../../share/town { Place }
import ../../src/results { Tallies }

// The percentage of those with a say who keep two places together, or none if nobody has a say.
// It's rounded down, so that 100% means all of them.
pub fn share(tallies: Tallies, a: Place, b: Place) -> Int? {
  spec count = tallies.together[a][b]
  spec says = tallies.with_a_say[a][b]
  claim (result is none) == (says == 0)
  claim if result is some(percent) and 0 <= count <= says {
    percent * says <= count * 100 < (percent + 1) * says
  }

  (keeping, with_a_say) = (tallies.together[a][b], tallies.with_a_say[a][b])
  if with_a_say == 0 { none } else { keeping * 100 / with_a_say }
}

pub data Pair { first: Place, second: Place, count: Int, share: Int }

// The pairs that anyone has kept together: those that most have first, and then by share.
pub fn pairs(tallies: Tallies) -> List<Pair> {
  var found = List<Pair>()
  for first, counts in tallies.together {
    for second in first + 1..counts.size {
      if counts[second] > 0 and share(tallies, first, second) is some(percent) {
        found.push(Pair { first, second, count: counts[second], share: percent })
      }
    }
  }

  found.sorted_by(pair => (-pair.count, -pair.share))
}

// Groups in which every two places have a share of at least `least`, the largest first. A place
// that would fit two groups goes with its closest partner.
pub fn communities(tallies: Tallies, least: Int) -> List<List<Place>> {
  var groups: List<List<Place>> = List.filled_by(tallies.together.size, place => [place])
  var group_of: List<Size> = List.filled_by(tallies.together.size, place => place)
  for pair in pairs(tallies).sorted_by(it => -it.share) {
    (kept, joining) = (group_of[pair.first], group_of[pair.second])
    if kept == joining { continue }
    are_close = groups[kept].all(a => groups[joining].all(b => {
      share(tallies, a, b) is some(percent) and percent >= least
    }))

    if not are_close { continue }
    for place in replace(edit groups[joining], []) {
      groups[kept].push(place)
      group_of[place] = kept
    }
  }

  groups
    .filter(group => group.size > 1)
    .map(group => group.sorted())
    .sorted_by(group => -group.size)
}

// The fewest residents who keep any two of a group's places together.
pub fn least_support(tallies: Tallies, group: [Place]) -> Int {
  claim every a in group {
    every b in group { a == b or result <= tallies.together[a][b] }
  }

  claim any a in group {
    any b in group { a != b and result == tallies.together[a][b] }
  }

  counts = group.flat_map(a => group.filter(b => b != a).map(b => tallies.together[a][b]))
  counts.min() else panic("a group has at least two places")
}

// Of ten residents, eight keep 1 with 2, seven keep 0 with 1, and five keep all three.
const example = Tallies {
  residents: 10,
  together: [[10, 7, 5, 0], [7, 10, 8, 0], [5, 8, 10, 0], [0, 0, 0, 10]],
  with_a_say: List.filled(4, List.filled(4, 10)),
}

expect pairs(example).map(it => (it.first, it.second, it.count))
  == [(1, 2, 8), (0, 1, 7), (0, 2, 5)]

expect communities(example, 50) == [[0, 1, 2]]
expect communities(example, each(60, 70, 80)) == [[1, 2]]
expect communities(example, 90).is_empty()
expect least_support(example, [0, 1, 2]) == 5 and least_support(example, [1, 2]) == 8
expect share(Tallies { residents: 300, together: [[199]], with_a_say: [[200]] }, 0, 0) == 99

test "pairs go by how many keep them together, and groups by their share" {
  var tallies = copy example
  (tallies.with_a_say[0][1], tallies.with_a_say[1][0]) = (7, 7)
  expect pairs(tallies).map(it => (it.count, it.share)) == [(8, 80), (7, 100), (5, 50)]
  expect communities(tallies, 70) == [[0, 1]]
}
