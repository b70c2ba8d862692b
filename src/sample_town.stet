// A made-up town to practice on. Its river has just two bridges, and its headlands are easy to
// strand.
import ../share/entries { Entry }
import ../share/geometry { Spot }
import ../share/limits { Limits }
import ../share/town { Town }
import ./pasting
import ./town_edits

// Each row has a name, a population, a spot on the map, and the later rows that it borders.
const rows: List<(Text, Int, Int, Int, Text)> = [
  ("Quarry Hill", 3_120, 125, 120, "Northgate; Westwood; Mill End"),
  ("Northgate", 4_480, 265, 100, "College Park; Mill End; Old Town"),
  ("College Park", 5_940, 405, 120, "Orchards; Old Town; Market Cross"),
  ("Orchards", 2_760, 545, 95, "Highfield; Market Cross; St. Brigid"),
  ("Highfield", 3_850, 690, 115, "Beacon Point; St. Brigid; Harborside"),
  ("Beacon Point", 1_930, 835, 100, "Harborside"),
  ("Westwood", 4_210, 105, 255, "Mill End"),
  ("Mill End", 3_670, 240, 235, "Old Town; Foundry"),
  ("Old Town", 6_120, 375, 255, "Market Cross"),
  ("Market Cross", 5_380, 515, 230, "St. Brigid; Union Station"),
  ("St. Brigid", 4_050, 650, 250, "Harborside"),
  ("Harborside", 4_720, 785, 225, ""),
  ("Tannery", 2_890, 140, 420, "Foundry; Fox Hollow; Elmhurst"),
  ("Foundry", 4_360, 275, 400, "Southbank; Elmhurst; Fairgrounds"),
  ("Southbank", 5_610, 420, 415, "Union Station; Fairgrounds; Garden Row"),
  ("Union Station", 4_930, 560, 390, "Dockyards; Garden Row; Little Lisbon"),
  ("Dockyards", 3_240, 705, 410, "Little Lisbon; Salt Marsh"),
  ("Fox Hollow", 2_150, 115, 565, "Elmhurst"),
  ("Elmhurst", 3_980, 250, 545, "Fairgrounds"),
  ("Fairgrounds", 2_640, 385, 560, "Garden Row"),
  ("Garden Row", 4_470, 520, 530, "Little Lisbon"),
  ("Little Lisbon", 5_090, 650, 550, "Salt Marsh"),
  ("Salt Marsh", 1_820, 785, 535, "The Spit"),
  ("The Spit", 1_260, 895, 600, ""),
]

pub const title = "Alder Bay council wards (sample)"

pub const guidance = "Alder Bay needs five wards. Which neighborhoods should share a councilor?"

pub fn alder_bay() -> Town {
  var town = Town { limits: Limits { smallest: 16_000, largest: 21_000 } }
  entries = rows.map(((name, population, _, _, borders)) => Entry {
    name,
    population,
    borders: pasting.names_in(borders),
  })

  town_edits.add(edit town, entries)
  for place, (_, _, x, y, _) in rows { town.neighborhoods[place].spot = Spot { x, y } }

  town
}
