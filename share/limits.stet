// How many people a district may have, and what follows from that for any part of a town.

pub type Limit = Int where 1 <= it <= 1_000_000_000, "Enter a whole number from 1 to 1,000,000,000."

pub data Limits { smallest: Limit, largest: Limit }
  where smallest <= largest, "The smallest district can't be larger than the largest."

pub fn Limits.allows(self, people: Int) -> Bool { @smallest <= people <= @largest }

// It takes at least this many districts to hold these people.
pub fn Limits.fewest_districts(self, people: Int) -> Int { max(1, people.ceil_div(@largest)) }

// These people are enough for at most this many districts.
pub fn Limits.most_districts(self, people: Int) -> Int { people / @smallest }

// Whether these people can fill a whole number of districts, with nobody left over.
pub fn Limits.can_fill(self, people: Int) -> Bool {
  claim result == any count: Int { @fills(people, count) }

  most = @most_districts(people)

  // If any number of districts will do, then so will the most that there are people for.
  prove every count: Int {
    if @fills(people, count) { count <= most and @fills(people, most) }
  }

  prove @fills(people, most) == (@fewest_districts(people) <= most)
  @fewest_districts(people) <= most
}

pub spec fn Limits.fills(self, people: Int, districts: Int) -> Bool {
  districts >= 1 and districts * @smallest <= people <= districts * @largest
}

// Nobody is told to give up on a pocket that could have been divided into districts.
pub proof fn never_rules_out_real_districts(limits: Limits, populations: [Int], people: Int) {
  require populations.size > 0 and people == populations.sum()
  require every population in populations { limits.smallest <= population <= limits.largest }
  claim limits.fills(people, populations.size)
  claim if people <= Int.max_value() { limits.can_fill(people) }

  if populations.size > 1 {
    never_rules_out_real_districts(limits, populations[1..], people - populations[0])
  }
}

// Says why these people can't fill a whole number of districts.
pub fn Limits.misfit(self, people: Int) -> Text {
  most = @most_districts(people)
  if most == 0 { return "too few for a district" }
  "too many for {most.with_noun("district", "districts")} and too few for {most + 1}"
}
