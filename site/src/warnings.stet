// What a warning means for a resident. Finding the land to warn of is in pockets.stet.
import ../../share/plan { Plan }
import ../../share/town { Place, Town }
import ./pockets

// Land is the remainder if it's the bulk of what's left to draw, and otherwise a corner that has
// been left behind.
pub type Kind = corner | remainder

// Its land may be a pocket, districts that are too small, or some of each. Warnings can overlap,
// so it takes all of the land to tell them apart.
pub data Warning { key land: List<Place>, free_land: List<Place>, kind: Kind }

pub fn find(town: Town, plan: Plan) -> List<Warning> {
  // So what's proved of that land holds of the warnings.
  claim result.map(warning => warning.land) == pockets.find(town, plan)

  pockets.find(town, plan).map(land => {
    free_land = land.filter(place => plan.district_of(place) is none)
    is_remainder = town.population(land) > town.limits.largest
      and free_land.size * 2 > plan.unassigned(town).size
    Warning { land, free_land, kind: if is_remainder { :remainder } else { :corner } }
  })
}

// The free land in corners, which is what a choice is said to cut off.
pub fn left_behind(warnings: [Warning]) -> List<Place> {
  warnings.filter(it => it.kind == :corner).flat_map(corner => corner.free_land)
}

// What the map marks as stranded: that, and all the land of a warning that has none free.
pub fn stranded(warnings: [Warning]) -> List<Place> {
  left_behind(warnings) + warnings.filter(it => it.free_land.is_empty()).flat_map(it => it.land)
}
