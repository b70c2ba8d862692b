// A way to divide a town, which may be unfinished.
import ./town { Place, Town }

// A district goes by its position in the list, and people are shown that plus one. Its places are
// in the order in which they were added. `filled_in` lists those that the app placed, and that the
// plan's author hasn't made her own.
pub data Plan { districts: List<List<Place>> = [], filled_in: List<Place> = [] }

pub fn district_name(district: Int) -> Text { "District {district + 1}" }

// The position after the last district stands for one that hasn't been started.
pub fn Plan.places_in(self, district: Int) -> List<Place> { @districts.get(district) else [] }

pub fn Plan.district_of(self, place: Place) -> Size? { @districts.find_where(it => it.has(place)) }

pub fn Plan.unassigned(self, town: Town) -> List<Place> {
  claim every place: Place {
    result.has(place) == (place < town.size() and not @districts.any(it => it.has(place)))
  }

  town.places().filter(place => @district_of(place) is none)
}

// Whether two plans have the same districts and the same places filled in, in whatever order.
pub fn Plan.is_like(self, other: Plan) -> Bool {
  @districts.map(it => it.sorted()).sorted() == other.districts.map(it => it.sorted()).sorted()
    and @filled_in.sorted() == other.filled_in.sorted()
}

// Puts a place in a district by its author's choice, and takes it out of any other.
pub fn Plan.assign(edit self, place: Place, district: Size) {
  @filled_in.retain(it => it != place)
  for edit places in @districts { places.retain(it => it != place) }
  if district < @districts.size {
    @districts[district].push(place)
  } else {
    @districts.push([place])
  }

  @districts.retain(places => not places.is_empty())
}

pub fn Plan.unassign(edit self, place: Place) {
  @filled_in.retain(it => it != place)
  for edit places in @districts { places.retain(it => it != place) }
  @districts.retain(places => not places.is_empty())
}
