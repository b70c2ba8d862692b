// Ways to read the tallies.
import ../../share/town { Place }

pub data Pair { first: Place, second: Place, count: Int }

// The pairs that anyone has kept together, the most often first.
pub fn pairs(together: [List<Int>]) -> List<Pair> {
  var found = List<Pair>()
  for first, counts in together {
    for second in first + 1..counts.size {
      if counts[second] > 0 { found.push(Pair { first, second, count: counts[second] }) }
    }
  }

  found.sorted_by(pair => -pair.count)
}

// Groups in which every two places were kept together at least `least` times, the largest first. A
// place that would fit two groups goes with its closest partner.
pub fn communities(together: [List<Int>], least: Int) -> List<List<Place>> {
  var groups: List<List<Place>> = List.filled_by(together.size, place => [place])
  var group_of: List<Size> = List.filled_by(together.size, place => place)
  for pair in pairs(together) {
    (kept, joining) = (group_of[pair.first], group_of[pair.second])
    if kept == joining { continue }
    if not groups[kept].all(a => groups[joining].all(b => together[a][b] >= least)) { continue }
    for place in replace(edit groups[joining], []) {
      groups[kept].push(place)
      group_of[place] = kept
    }
  }

  groups
    .filter(group => group.size > 1)
    .map(group => group.sorted())
    .sorted_by(group => -group.size)
}

// This rounds down, so that 100% means everyone.
pub fn percent(count: Int, residents: Int) -> Int { count * 100 / residents }

// Of ten residents, eight keep 1 with 2, seven keep 0 with 1, and five keep all three.
const example: List<List<Int>> = [[10, 7, 5, 0], [7, 10, 8, 0], [5, 8, 10, 0], [0, 0, 0, 10]]

expect pairs(example).map(it => (it.first, it.second, it.count))
  == [(1, 2, 8), (0, 1, 7), (0, 2, 5)]

expect communities(example, 5) == [[0, 1, 2]]
expect communities(example, each(6, 7, 8)) == [[1, 2]]
expect communities(example, 9).is_empty()
expect percent(199, 200) == 99
