// How many people a district may have, and what follows from that for any part of a town.

pub type Limit = Int where 1 <= it <= 1_000_000_000, "Enter a whole number from 1 to 1,000,000,000."

pub data Limits { smallest: Limit, largest: Limit }
  where smallest <= largest, "The smallest district can't be larger than the largest."
