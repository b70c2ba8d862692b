test "typed rows and a spreadsheet's rows read alike" {
  text = each(
    "Old Town, 4200, Docks; Mill End\n\nDocks, 0",
    "Name\tPopulation\tBorders\r\nOld Town\t4,200\tDocks\tMill End\r\nDocks\t0\t\t\r\n\t\t\r\n",
  )

  expect read(text).entries == [
    Entry { name: "Old Town", population: 4200, borders: ["Docks", "Mill End"] },
    Entry { name: "Docks", population: 0 },
  ]
}

test "a population is never guessed" {
  expect read(
    each(
      "Docks",
      "Docks, many",
      "Docks, -4",
      "Docks\t4,5",
      "Docks, 4.200",
      "Docks, 99999999999999999999",
    )
  ) fails e and e.message == "Docks needs a population after its name, as a whole number."
}

test "the thousands in a population aren't taken for a numbered neighbor" {
  expect read("101, 6,120, 102\n102, 950\n120, 900") fails e
    and e.message.contains("101 has 6,120 people")
}

test "a comma in a population has to be between thousands" {
  expect read("Docks\t{each("0,500", ",500", "1234,500")}") fails e
    and e.message.contains("as a whole number")
}

test "a quoted cell may follow a space" {
  expect read(`Ash, "6,120", "Birch, North"`).entries
    == [Entry { name: "Ash", population: 6120, borders: ["Birch, North"] }]
}

expect read("\n Name , Population, Borders\nDocks, 0").heading
  == Heading { first: "Name", second: "Population" }

expect read("Population Park, 5").heading is none
expect read(" \n") fails e and e.message == "Enter at least one neighborhood."
expect read(",5") fails e and e.message.contains("needs to begin with a name")
expect read("\"Docks, 5") fails e and e.message.contains("quotation marks")

test "any text is read or refused" (text: Text) {
  _ = read(text) catch _ {}
}

// These names look just like a group of thousands.
type Precinct = Int where 100 <= it <= 999
type Notation = digits | thousands | quoted_thousands
data TypedRow { name: Precinct, people: Population, notation: Notation, borders: List<Precinct> }

test "rows are read as they were meant, or refused if they could mean two things" (
  first: TypedRow,
  others: List<TypedRow>,
) {
  (rows, separator) = ([first] + others, each("\t", ", ", ","))
  text = rows.map(row => typed(row, separator)).join("\n")
  if separator == ", " and rows.any(row => row.notation == :thousands and row.people >= 1000) {
    expect read(text) fails e and e.message.contains("isn't clear")
    return
  }

  expect read(text).entries == rows.map(row => Entry {
    name: "{row.name}",
    population: row.people,
    borders: row.borders.map(it => "{it}"),
  })
}

fn typed(row: TypedRow, separator: Str) -> Text {
  people: Text = match row.notation {
    :digits => "{row.people}"
    // Bare commas come from a CSV file, which always quotes a cell that has one.
    :thousands if separator != "," => row.people.with_commas()
    else => "\"{row.people.with_commas()}\""
  }

  cells: List<Text> = ["{row.name}", people]
  (cells + row.borders.map(it => "{it}")).join(separator)
}
