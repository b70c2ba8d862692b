// Why the search in finishing.stet loses no way to finish a draft. These proofs never run.
import ../../share/dividing { cuts_no_district }
import ../../share/pieces { is_one_piece, is_piece_of }
import ../../share/plan { Plan }
import ../../share/town { Place, Town }
import ../../share/validity
import ./finishing { finishes }
import ./puzzle { Puzzle }

pub spec fn includes(whole: [Place], part: [Place]) -> Bool {
  every place in part { whole.has(place) }
}

spec fn divides(puzzle: Puzzle, plan: Plan, land: [Place]) -> Bool {
  finishes(puzzle.town, puzzle.draft, plan) and cuts_no_district(plan, land)
}

// Whether some way to finish the draft makes whole districts of this land.
pub spec fn can_divide(puzzle: Puzzle, land: [Place]) -> Bool {
  opaque
  any plan: Plan { divides(puzzle, plan, land) }
}

// Whether one of those ways has this district.
pub spec fn could_be(puzzle: Puzzle, land: [Place], district: List<Place>) -> Bool {
  opaque
  any plan: Plan { divides(puzzle, plan, land) and plan.districts.has(district) }
}

// Whether none of them has a district with all of `least`, and nothing outside `most`.
pub spec fn is_ruled_out(puzzle: Puzzle, land: [Place], least: [Place], most: [Place]) -> Bool {
  every whole: List<Place> {
    not (could_be(puzzle, land, whole) and includes(whole, least) and includes(most, whole))
  }
}

// A lawful district that neither splits one of hers nor merges two.
pub spec fn is_fit(puzzle: Puzzle, district: [Place]) -> Bool {
  district.all(place => place < puzzle.town.size())
    and district.all_distinct(place => place)
    and is_one_piece(puzzle.town, district)
    and puzzle.town.limits.smallest <= puzzle.town.people_in(district) <= puzzle.town.limits.largest
    and follows_the_draft(puzzle, district)
}

spec fn follows_the_draft(puzzle: Puzzle, district: [Place]) -> Bool {
  every a, home in puzzle.drawn_in {
    every b, other in puzzle.drawn_in {
      if district.has(a) and home is not none and other is not none {
        district.has(b) == (home == other)
      }
    }
  }
}

pub proof fn district_is_fit(puzzle: Puzzle, plan: Plan, district: List<Place>) {
  require finishes(puzzle.town, puzzle.draft, plan) and plan.districts.has(district)
  claim is_fit(puzzle, district)

  dividing.is_the_population(puzzle.town, district)
  prove every place in district { district.count(it => it == place) <= 1 } by {
    counts_each_district(plan.districts, place)
  }

  has_no_repeats(district)
  if plan.districts.find(district) is some(number) {
    prove every place, home in puzzle.drawn_in {
      if home is some(drawn) { district.has(place) == (drawn == number) }
    } by {
      if home is some(other) { is_in_one_district(plan.districts, place, number, other) }
    }
  }
}

proof fn counts_each_district(districts: [List<Place>], place: Place) {
  spec times = validity.times_placed(districts, place)
  claim times >= 0 and every district in districts { district.count(it => it == place) <= times }
  claim times == 0 or districts.any(it => it.has(place))

  if districts.size > 0 { counts_each_district(districts[..districts.size - 1], place) }
}

proof fn has_no_repeats(places: [Place]) {
  require every place in places { places.count(it => it == place) <= 1 }
  claim places.all_distinct(place => place)

  if places.size > 0 { has_no_repeats(places[..places.size - 1]) }
}

proof fn is_in_one_district(districts: [List<Place>], place: Place, first: Size, second: Size) {
  require first < districts.size and second < districts.size
  claim if first != second and districts[first].has(place) and districts[second].has(place) {
    validity.times_placed(districts, place) >= 2
  }

  if max(first, second) < districts.size - 1 {
    is_in_one_district(districts[..districts.size - 1], place, first, second)
  }
}

pub proof fn all_are_fit(puzzle: Puzzle, land: [Place]) {
  claim every district: List<Place> {
    if could_be(puzzle, land, district) { is_fit(puzzle, district) }
  }

  prove every plan: Plan {
    every district in plan.districts {
      if finishes(puzzle.town, puzzle.draft, plan) { is_fit(puzzle, district) }
    }
  } by {
    district_is_fit(puzzle, plan, district)
  }
}

pub proof fn part_has_fewer_people(town: Town, whole: [Place], part: [Place]) {
  require includes(whole, part) and part.all_distinct(place => place)
  claim town.people_in(part) <= town.people_in(whole)
  decreases part.size

  if part.last() is some(last) and whole.find(last) is some(at) {
    part_has_fewer_people(town, whole.without(at), part[..part.size - 1])
    sum_without(whole, at, place => town.people_at(place))
  }
}

// Land can only be divided if each of its pieces can.
pub proof fn piece_divides(puzzle: Puzzle, land: [Place], piece: [Place]) {
  require can_divide(puzzle, land) and is_piece_of(puzzle.town, land, piece)
  require piece.all(place => place < puzzle.town.size())
  claim can_divide(puzzle, piece) and puzzle.town.fills_districts(piece)

  prove every plan: Plan {
    if divides(puzzle, plan, land) {
      divides(puzzle, plan, piece) and puzzle.town.fills_districts(piece)
    }
  } by {
    dividing.piece_is_usable(puzzle.town, plan, land, piece)
  }
}

// Each place in such land is in some district of it.
pub proof fn has_a_district(puzzle: Puzzle, land: [Place], place: Place) {
  require can_divide(puzzle, land) and land.has(place) and place < puzzle.town.size()
  claim not is_ruled_out(puzzle, land, [place], land)

  prove every plan: Plan {
    if divides(puzzle, plan, land) { not is_ruled_out(puzzle, land, [place], land) }
  } by {
    counts_each_district(plan.districts, place)
    if plan.districts.first_where(it => it.has(place)) is some(district) {
      prove could_be(puzzle, land, district) and includes(land, district)
    }
  }
}

// `rest` is the land outside `part`.
pub spec fn is_the_rest(land: [Place], part: [Place], rest: [Place]) -> Bool {
  every place: Place { rest.has(place) == (land.has(place) and not part.has(place)) }
}

// What a whole district leaves can be divided too.
pub proof fn rest_divides(puzzle: Puzzle, land: [Place], district: List<Place>, rest: [Place]) {
  require could_be(puzzle, land, district) and is_the_rest(land, district, rest)
  claim can_divide(puzzle, rest)

  prove every plan: Plan {
    if divides(puzzle, plan, land) and plan.districts.has(district) { divides(puzzle, plan, rest) }
  } by {
    prove every other in plan.districts {
      every place in other {
        if district.has(place) { other == district }
      }
    } by {
      dividing.do_not_overlap(puzzle.town, plan, other, district, place)
    }
  }
}

// No other district fits in a scrap that part of this one cuts off.
pub proof fn takes_its_scrap(
  puzzle: Puzzle,
  land: [Place],
  district: List<Place>,
  rest: [Place],
  scrap: [Place],
) {
  require could_be(puzzle, land, district) and includes(land, rest)
  require every place in land { rest.has(place) or district.has(place) }
  require is_piece_of(puzzle.town, rest, scrap) and scrap.all(place => place < puzzle.town.size())
  require puzzle.town.people_in(scrap) < puzzle.town.limits.smallest
  claim includes(district, scrap)

  prove every plan: Plan {
    every place in scrap {
      if divides(puzzle, plan, land) and plan.districts.has(district) { district.has(place) }
    }
  } by {
    counts_each_district(plan.districts, place)
    if plan.districts.first_where(it => it.has(place)) is some(other) and other != district {
      district_is_fit(puzzle, plan, other)
      prove every it in other { rest.has(it) } by {
        if district.has(it) {
          dividing.do_not_overlap(puzzle.town, plan, other, district, it)
        }
      }

      pieces.is_inside_or_outside(puzzle.town, rest, scrap, other)
      part_has_fewer_people(puzzle.town, scrap, other)
    }
  }
}
