// A made-up town to practice on. Its river has just two bridges, and its headlands are easy to
// strand.
import ../share/entries { Entry }
import ../share/geometry { Spot }
import ../share/limits { Limits }
import ../share/town { Town }
import ./pasting
import ./town_edits

// Each row has a name, a population, a spot on the map, and the later rows that it borders.
const rows: List<(Text, Int, Int, Int, Text)> = [
  ("Quarry Hill", 3_120, 160, 143, "Northgate; Westwood; Mill End"),
  ("Northgate", 4_480, 298, 132, "College Park; Mill End; Old Town"),
  ("College Park", 5_940, 427, 130, "Orchards; Old Town; Market Cross"),
  ("Orchards", 2_760, 546, 120, "Highfield; Market Cross; St. Brigid"),
  ("Highfield", 3_850, 680, 138, "Beacon Point; St. Brigid; Harborside"),
  ("Beacon Point", 1_930, 813, 125, "Harborside"),
  ("Westwood", 4_210, 130, 271, "Mill End"),
  ("Mill End", 3_670, 255, 251, "Old Town; Foundry"),
  ("Old Town", 6_120, 381, 249, "Market Cross"),
  ("Market Cross", 5_380, 519, 242, "St. Brigid; Union Station"),
  ("St. Brigid", 4_050, 643, 260, "Harborside"),
  ("Harborside", 4_720, 767, 238, ""),
  ("Tannery", 2_890, 174, 413, "Foundry; Fox Hollow; Elmhurst"),
  ("Foundry", 4_360, 298, 395, "Southbank; Elmhurst; Fairgrounds"),
  ("Southbank", 5_610, 431, 408, "Union Station; Fairgrounds; Garden Row"),
  ("Union Station", 4_930, 560, 386, "Dockyards; Garden Row; Little Lisbon"),
  ("Dockyards", 3_240, 694, 404, "Little Lisbon; Salt Marsh"),
  ("Fox Hollow", 2_150, 151, 544, "Elmhurst"),
  ("Elmhurst", 3_980, 275, 526, "Fairgrounds"),
  ("Fairgrounds", 2_640, 399, 539, "Garden Row"),
  ("Garden Row", 4_470, 523, 512, "Little Lisbon"),
  ("Little Lisbon", 5_090, 643, 530, "Salt Marsh"),
  ("Salt Marsh", 1_820, 767, 516, "The Spit"),
  ("The Spit", 1_260, 882, 478, ""),
]

pub const title = "Alder Bay council wards (sample)"

pub const guidance = "Alder Bay needs five wards. Which neighborhoods should share a councilor?"

pub fn alder_bay() -> Town {
  var town = Town { limits: Limits { smallest: 16_000, largest: 21_000 } }
  entries = rows.map(((name, population, _, _, borders)) => Entry {
    name,
    population,
    borders: pasting.names_in(borders),
  })

  town_edits.add(edit town, entries)
  for place, (_, _, x, y, _) in rows { town.neighborhoods[place].spot = Spot { x, y } }

  town
}
