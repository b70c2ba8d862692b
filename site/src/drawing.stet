// Where a resident has got to, and what she could do next.
import ../../share/plan { Plan }
import ../../share/town { Place, Town }
import ./warnings { Warning }

// `current` is the district that she's working on, which may be one that she has yet to start.
pub data Drawing { plan: Plan = Plan {}, current: Size = 0 }

pub fn Drawing.new(plan: Plan) -> Drawing {
  Drawing { plan, current: max(plan.districts.size - 1, 0) }
}

pub fn Drawing.members(self) -> List<Place> { @plan.places_in(@current) }

pub fn Drawing.adding(self, places: [Place]) -> Drawing {
  var next = copy self
  for place in places {
    next.plan.assign(place, next.current)

    // The districts are renumbered if that emptied an earlier one.
    next.current = next.plan.district_of(place) else panic("it has just been assigned")
  }

  next
}

pub fn Drawing.removing(self, place: Place) -> Drawing {
  var next = copy self
  next.plan.unassign(place)
  if @members() == [place] { next.current = next.plan.districts.size }
  next
}

// She stays in her district, unless it's one that the finished plan doesn't need.
pub fn Drawing.finished_as(self, plan: Plan) -> Drawing {
  Drawing { plan, current: min(@current, Drawing(plan).current) }
}

pub fn Drawing.keeping_as_mine(self) -> Drawing {
  var next = copy self
  members = @members()
  next.plan.filled_in.retain(place => not members.has(place))
  next
}

// A district starts at any free place, and grows across its borders.
pub fn Drawing.may_add(self, town: Town, place: Place) -> Bool {
  members = @members()
  if members.is_empty() { return @plan.district_of(place) is none }
  not members.has(place) and town.borders_any(place, members)
}

pub data Choice {
  key place: Place,
  taken_from: Size?,  // The district that it's in now.
  new_total: Int,
  cuts_off: List<Place>,  // The free land that it would newly leave behind.
}

// What she could add, by name. `warned` has the warnings that her draft has now.
pub fn Drawing.choices(self, town: Town, warned: [Warning]) -> List<Choice> {
  (members, already) = (@members(), warnings.left_behind(warned))
  offered =
    town.places().filter(place => @may_add(town, place)).sorted_by(place => town.name(place))
  offered.map(place => Choice {
    place,
    taken_from: @plan.district_of(place),
    new_total: town.population(members) + town.population([place]),
    // A whole town is on offer for a first step, which is too many to look ahead from.
    cuts_off: if members.is_empty() {
      []
    } else {
      after = warnings.find(town, @adding([place]).plan)
      warnings.left_behind(after).filter(it => not already.has(it))
    },
  })
}
