import ../share/town { six_blocks }

fn entries(town: Town) -> List<Entry> { town.places().map(place => Entry(town, place)) }

test "removing a neighborhood leaves every other border as it was" {
  var town = six_blocks(), expected = entries(six_blocks())
  place: Place = each(0..6)
  gone = expected.remove(place)
  for edit entry in expected { entry.borders.retain(name => name != gone.name) }
  remove(edit town, place)
  expect entries(town) == expected
}

test "a border can be taken away from the side that didn't enter it" {
  var town = six_blocks()
  update(edit town, 5, Entry { name: " Fir ", population: 7, borders: ["elm", "Ash", "Elm"] })
  expect Entry(town, 5) == Entry { name: "Fir", population: 7, borders: ["Ash", "Elm"] }
  expect Entry(town, 2).borders == ["Birch"]
}

fn refusal(name: Name, borders: List<Text>) -> Text {
  var town = six_blocks()
  add(edit town, [Entry { name, population: 1, borders }]) catch e { return "{e.message}" }
  "none"
}

expect refusal("Oak", ["Ash"]) == "none"
expect refusal("ASH ", []) == "There's already a neighborhood called Ash."
expect refusal("Oak", ["Oak"]) == "Oak can't border itself."
expect refusal("Oak", ["Pine"]) == "Oak can't border Pine, which isn't on the map."

test "a full map takes no more" {
  var town = six_blocks()
  for number in 6..200 {
    add(edit town, [Entry { name: "Block {number}", population: 1 }])
  }

  expect add(edit town, [Entry { name: "Oak", population: 1 }]) fails e
    and e.message == "A map can have at most 200 neighborhoods."
}
