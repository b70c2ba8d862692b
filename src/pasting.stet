// Reads neighborhoods from rows that were typed, or pasted from a spreadsheet. A row has a name, a
// population, and then the names of its neighbors, in cells of their own or between semicolons.
import calls
import csv
import unicode
import ../share/entries { Entry }
import ../share/town { Name, Population }

pub fn read(text: Str) -> List<Entry> {
  var rows = csv.rows(text, if text.has('\t') { '\t' } else { ',' }) catch e {
    fail calls.invalid("Line {e.line} can't be read. Check its quotation marks.")
  }

  rows.retain(row => row.any(cell => not cell.is_blank()))
  if rows.first() is some(first) and is_heading(first) { _ = rows.remove(0) }
  if rows.is_empty() { fail calls.invalid("Enter at least one neighborhood.") }
  rows.map(row => read_row(row))
}

fn is_heading(row: [Text]) -> Bool {
  row.get(1) is some(cell) and cell.lower_ascii().contains("population")
}

fn read_row(row: [Text]) -> Entry {
  name = Name.of(unicode.trim(row[0])) else fail calls.invalid(
    "“{row.join(",").first_bytes(60)}” needs to begin with a name of up to 40 characters."
  )
  population = read_population(row.get(1) else "")
    else fail calls.invalid("{name} needs a population after its name, as a whole number.")

  Entry { name, population, borders: row[2..].flat_map(cell => names_in(cell)) }
}

// Commas have to be between thousands, so that a decimal such as 4,5 isn't taken for 45.
fn read_population(cell: Str) -> Population? {
  groups = unicode.trim(cell).split(',').list()
  if groups[1..].any(group => group.size != 3) { return none }
  Population.of(try groups.join("").parse_digits(10))
}

pub fn names_in(cell: Str) -> List<Text> {
  cell.split(';').list().map(name => Text(unicode.trim(name))).filter(name => not name.is_empty())
}
