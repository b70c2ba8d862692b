// What the search for a finished plan tries first. A bad hunch can only make it slow.
import random
import ../../share/town { Place }
import ./puzzle { Puzzle }

const most_luck = 1000

pub type Hunches {
  luck: List<Int>,  // This breaks ties between places, in another way at each attempt.
  is_in_a_small_pocket: List<Bool>,
  failures: List<Int>,     // How often no district could be made around each place.
  suspect: Place? = none,  // The place that failed most in the last attempt.
}

pub fn Hunches.new(puzzle: Puzzle) -> Hunches {
  zeros = List.filled(puzzle.town.size(), 0)
  pockets = puzzle.split(puzzle.draft.unassigned(puzzle.town))
  is_in_a_small_pocket = puzzle.flags(pockets.filter(it => puzzle.is_too_small(it)).flatten())
  Hunches { luck: zeros, is_in_a_small_pocket, failures: zeros }
}

pub fn Hunches.start_again(edit self, attempt: Int) {
  var dice = random.new(attempt)
  @luck = @luck.map(_ => dice.below(most_luck))
  @suspect = @failures.find(max(@failures.max() else 0, 1))
  @failures.fill(0)
}

pub fn Hunches.blame(edit self, place: Place) { @failures[place] += 1 }

type Urgency = suspect | in_a_small_pocket | drawn | free

// The place to make the next district around. It has few ways out, so that a dead end shows early.
pub fn Hunches.seed(self, puzzle: Puzzle, land: [Place]) -> Place {
  claim land.has(result)

  is_land = puzzle.flags(land)
  tightest = land.min_by(place => {
    ways_out = puzzle.neighbors[place].count(it => is_land[it])
    (Int(@urgency(puzzle, place)), ways_out, @luck[place])
  })

  tightest else panic("there's land to divide")
}

fn Hunches.urgency(self, puzzle: Puzzle, place: Place) -> Urgency {
  if @suspect == place { return :suspect }
  if puzzle.drawn_in[place] is not none { return :drawn }
  if @is_in_a_small_pocket[place] { :in_a_small_pocket } else { :free }
}

// A district first grows into the bordering place whose cost is least. It joins up its parts, and
// then keeps compact and hugs the edge of the land, which leaves the rest easy to divide.
pub fn Hunches.costs(
  self,
  puzzle: Puzzle,
  land: [Place],
  district: [Place],
  reach: [Place],
) -> List<Int> {
  (parts, offered) = (puzzle.split(district), puzzle.bordering(district, reach))
  var costs = copy @luck
  if parts.size > 1 {
    here = distances(puzzle, parts[0], reach)
    there = distances(puzzle, parts[1..].flatten(), reach)
    for place in offered { costs[place] += (here[place] + there[place]) * most_luck }
  } else {
    (is_inside, is_left) = (puzzle.flags(district), puzzle.flags(puzzle.without(land, district)))
    for place in offered {
      around = puzzle.neighbors[place]
      new_borders = around.count(it => is_left[it]) - around.count(it => is_inside[it])
      costs[place] += new_borders * most_luck
    }
  }

  costs
}

// How many borders each place is from these, by way of `among`. It's 0 if there's no way.
fn distances(puzzle: Puzzle, from: [Place], among: [Place]) -> List<Int> {
  var is_waiting = puzzle.flags(puzzle.without(among, from)), found: List<Place> = from
  var steps = List.filled(is_waiting.size, 0), explored = 0
  while explored < found.size {
    here = found[explored]
    for next in puzzle.neighbors[here] {
      if not replace(edit is_waiting[next], false) { continue }
      steps[next] = steps[here] + 1
      found.push(next)
    }

    explored += 1
  }

  steps
}

// Whether a district has about an even share of this land's people. If each stopped as soon as it
// could, the last ones would have no slack.
pub fn has_its_share(puzzle: Puzzle, land: [Place], district: [Place]) -> Bool {
  (limits, people) = (puzzle.town.limits, puzzle.town.population(land))
  count = max((limits.fewest_districts(people) + limits.most_districts(people) + 1) / 2, 1)
  puzzle.town.population(district) + people / land.size / 2 >= people / count
}
