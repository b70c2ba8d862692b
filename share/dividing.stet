// Why population alone can rule out an island or a pocket: in a valid plan, each is made of whole
// districts. These proofs never run.
import ./limits { never_rules_out_real_districts }
import ./pieces { is_piece_of }
import ./plan { Plan }
import ./town { Place, Town }
import ./validity { meets_the_rule, times_placed }

// Whether each district is wholly among these places, or wholly outside them.
pub spec fn cuts_no_district(plan: Plan, places: [Place]) -> Bool {
  every district in plan.districts {
    every a in district {
      every b in district { places.has(a) == places.has(b) }
    }
  }
}

// Any piece of the land that some of a valid plan's districts cover can fill whole districts.
pub proof fn piece_is_usable(town: Town, plan: Plan, places: [Place], piece: [Place]) {
  require meets_the_rule(town, plan) and cuts_no_district(plan, places)
  require is_piece_of(town, places, piece) and piece.all(place => place < town.size())
  claim town.fills_districts(piece)
  claim cuts_no_district(plan, piece)

  prove every district in plan.districts {
    every a in district {
      every b in district { piece.has(a) == piece.has(b) }
    }
  } by {
    pieces.is_inside_or_outside(town, places, piece, district)
  }

  // So the piece has just the places of the districts inside it, and just their people.
  inside = plan.districts.filter(district => district.any(it => piece.has(it)))
  is_made_of_districts(town, plan, piece)
  sum_of_all(inside, place => town.people_at(place))
  prove every district in plan.districts {
    town.limits.smallest <= town.people_in(district) <= town.limits.largest
  } by {
    is_the_population(town, district)
  }

  never_rules_out_real_districts(
    town.limits,
    inside.map(district => town.people_in(district)),
    town.people_in(piece),
  )
}

pub proof fn is_the_population(town: Town, places: [Place]) {
  require places.all(place => place < town.neighborhoods.size)
  claim town.people_in(places) == places.sum(place => town.neighborhoods[place].population)
}

proof fn is_made_of_districts(town: Town, plan: Plan, piece: [Place]) {
  require cuts_no_district(plan, piece) and piece.all_distinct(place => place)
  require meets_the_rule(town, plan) and piece.all(place => place < town.size())

  spec inside = plan.districts.filter(district => district.any(it => piece.has(it)))
  claim is_permutation(inside.flat_map(it => it), piece)

  prove every place: Place {
    inside.flat_map(it => it).count_of(place) == piece.count_of(place)
  } by {
    count_inside(plan.districts, piece, place)
  }
}

proof fn count_inside(districts: [List<Place>], piece: [Place], place: Place) {
  require every district in districts {
    every a in district {
      every b in district { piece.has(a) == piece.has(b) }
    }
  }

  claim districts
      .filter(district => district.any(it => piece.has(it)))
      .flat_map(it => it)
      .count_of(place)
    == if piece.has(place) { times_placed(districts, place) } else { 0 }

  if districts.size > 0 { count_inside(districts[..districts.size - 1], piece, place) }
}

proof fn sum_of_all(districts: [List<Place>], amount: fn(Place) -> Int) {
  claim districts.flat_map(it => it).sum(amount) == districts.sum(places => places.sum(amount))

  if districts.size > 0 { sum_of_all(districts[..districts.size - 1], amount) }
}

// Some of a valid plan's districts are each large enough, and leave the others whole.
pub proof fn leaves_whole_districts(town: Town, draft: Plan, plan: Plan, free: [Place]) {
  require meets_the_rule(town, plan) and draft.districts.all(it => plan.districts.has(it))
  require every place: Place {
    free.has(place) == (place < town.size() and not draft.districts.any(it => it.has(place)))
  }

  claim every district in draft.districts { town.people_in(district) >= town.limits.smallest }

  claim cuts_no_district(plan, free)

  prove every district in plan.districts {
    every drawn in draft.districts {
      every place in district {
        if drawn.has(place) { drawn == district }
      }
    }
  } by {
    do_not_overlap(town, plan, district, drawn, place)
  }
}

proof fn counts_both(
  districts: [List<Place>],
  first: List<Place>,
  second: List<Place>,
  place: Place,
) {
  require first != second and first.has(place) and second.has(place)
  claim times_placed(districts, place) >= districts.count_of(first) + districts.count_of(second)

  if districts.size > 0 {
    counts_both(districts[..districts.size - 1], first, second, place)
  }
}

pub proof fn do_not_overlap(
  town: Town,
  plan: Plan,
  first: List<Place>,
  second: List<Place>,
  place: Place,
) {
  require meets_the_rule(town, plan) and plan.districts.has(first) and plan.districts.has(second)
  require first.has(place) and second.has(place)
  claim first == second

  if first != second { counts_both(plan.districts, first, second, place) }
}
