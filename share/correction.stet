// The one kind of change that can be made to a map once it has been opened.
import ./town { Place, Population }

pub data Correction { place: Place, from: Population, to: Population, at: Moment }

// A form remembers this and not the figure, which may be corrected and then corrected back.
pub fn times_corrected(corrections: [Correction], place: Place) -> Int {
  corrections.count(it => it.place == place)
}

// The code of a refusal that a commissioner may overrule, unlike the others.
pub const no_plan_found = "no_plan_found"
