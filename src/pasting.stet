// Reads neighborhoods from rows that were typed, or pasted from a spreadsheet. A row has a name, a
// population, and then the names of its neighbors, in cells of their own or between semicolons.
import calls
import csv
import unicode
import ../share/entries { Entry }
import ../share/town { Name, Population }

// The first two cells of a row that was left out. It may have been meant as a neighborhood.
pub data Heading { first: Text, second: Text }

pub data Pasted { heading: Heading? = none, entries: List<Entry> }

pub fn read(text: Str) -> Pasted {
  separator: csv.Separator = if text.has('\t') { '\t' } else { ',' }
  tidied = csv.repair(text, separator, csv.Leniency { trim_around_quotes: true })
  var rows = csv.rows(tidied, separator) catch e {
    fail calls.invalid("Line {e.line} can't be read. Check its quotation marks.")
  }

  rows.retain(row => row.any(cell => not cell.is_blank()))
  heading = as_heading(rows.first() else [])
  if heading is not none { _ = rows.remove(0) }
  if rows.is_empty() { fail calls.invalid("Enter at least one neighborhood.") }
  if separator == ',' {
    for row in rows { check_population_is_clear(row) }
  }

  Pasted { heading, entries: rows.map(row => read_row(row)) }
}

// In "Ash, 6,120, Birch", the comma that has no space after it may be part of the population.
fn check_population_is_clear(row: [Text]) {
  [name, thousands, rest, ..] = row else return
  whole = "{thousands.trim()},{rest}"
  if row[1..].any(cell => cell.starts_with(" ")) and read_population(whole) is not none {
    fail calls.invalid(
      "It isn't clear whether {name.trim()} has {whole.trim()} people. Take out that comma, or put a space after it."
    )
  }
}

fn as_heading(row: [Text]) -> Heading? {
  [first, second, ..] = row else return none
  if not second.lower_ascii().contains("population") { return none }
  Heading { first: unicode.trim(first), second: unicode.trim(second) }
}

fn read_row(row: [Text]) -> Entry {
  name = Name.of(unicode.trim(row[0])) else fail calls.invalid(
    "“{row.join(",").first_bytes(60)}” needs to begin with a name of up to 40 characters."
  )
  population = read_population(row.get(1) else "")
    else fail calls.invalid("{name} needs a population after its name, as a whole number.")

  Entry { name, population, borders: row[2..].flat_map(cell => names_in(cell)) }
}

// Commas have to be between thousands, so that a decimal such as 4,5 isn't taken for 45.
fn read_population(cell: Str) -> Population? {
  written = unicode.trim(cell)
  people = try Population.of(try written.replace(",", "").parse_digits(10))
  if written.has(',') and written != people.with_commas() { none } else { people }
}

pub fn names_in(cell: Str) -> List<Text> {
  cell.split(';').list().map(name => Text(unicode.trim(name))).filter(name => not name.is_empty())
}
