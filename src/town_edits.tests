import ../share/town { six_blocks }

fn entries(town: Town) -> List<Entry> { town.places().map(place => Entry(town, place)) }

test "removing a neighborhood leaves every other border as it was" {
  var town = six_blocks(), expected = entries(six_blocks())
  place: Place = each(0..6)
  gone = expected.remove(place)
  for edit entry in expected { entry.borders.retain(name => name != gone.name) }
  remove(edit town, place)
  expect entries(town) == expected
}

test "a border can be taken away from the side that didn't enter it" {
  var town = six_blocks()
  update(edit town, 5, Entry { name: " Fir ", population: 7, borders: ["elm", "Ash", "Elm"] })
  expect Entry(town, 5) == Entry { name: "Fir", population: 7, borders: ["Ash", "Elm"] }
  expect Entry(town, 2).borders == ["Birch"]
}

fn refusal(name: Name, borders: List<Text>) -> Text {
  var town = six_blocks()
  add(edit town, [Entry { name, population: 1, borders }]) catch e { return "{e.message}" }
  "none"
}

expect refusal("Oak", ["Ash"]) == "none"
expect refusal("ASH ", []) == "There's already a neighborhood called Ash."
expect refusal("Oak", ["Oak"]) == "Oak can't border itself."
expect refusal("Oak", ["Pine"]) == "Oak can't border Pine, which isn't on the map."

test "a name with a no-break space, as pasted from a web page, is the same name" {
  var town = six_blocks()
  add(edit town, [Entry { name: "Old Town", population: 1 }])
  expect add(edit town, [Entry { name: "Old\u{a0}Town", population: 1 }]) fails e
    and e.message == "There's already a neighborhood called Old Town."
}

test "names that look alike mean one neighborhood, to add, rename or border" {
  spellings: List<Name> = [
    "Old Café",
    " OLD CAFÉ ",
    "Old  Café",
    "Old\u{a0}Café",
    "Old\nCafe\u{301}",
    "old \u{2009}café",
  ]
  (first, second) = (spellings[each(0..6)], spellings[each(0..6)])
  var town = six_blocks()
  if each(true, false) {
    add(edit town, [Entry { name: first, population: 1 }])
  } else {
    update(edit town, 5, Entry { name: first, population: 1 })
  }

  update(edit town, 0, Entry { name: "Ash", population: 1, borders: [second] })
  expect town.neighbors(0) == [town.size() - 1]
  twin = Entry { name: second, population: 1 }
  expect add(edit town, [twin]) fails e and e.message.contains("already")
  expect update(edit town, 0, twin) fails e and e.message.contains("already")
  add(edit town, [Entry { name: "OldCafé", population: 1 }])
}

test "a name that was saved with odd spaces can still be found" {
  var town = six_blocks()
  town.neighborhoods[1].name = "Old Town"
  town.neighborhoods[2].name = "Old  Town"
  expect town.places().all(place => find(town, town.name(place)) == place)
}

test "a full map takes no more" {
  var town = six_blocks()
  for number in 6..200 {
    add(edit town, [Entry { name: "Block {number}", population: 1 }])
  }

  expect add(edit town, [Entry { name: "Oak", population: 1 }]) fails e
    and e.message == "A map can have at most 200 neighborhoods."
}

type Tree = ash | birch | cedar | elm | oak

// `enter` adds a neighborhood, or corrects it if it's there already.
type Step = enter(Tree, people: u8, borders: List<Tree>) | delete(Tree)

test "after any edits, a town has just the people and borders that were entered" (
  steps: List<Step>,
) {
  var town = Town { limits: six_blocks().limits }
  var people_in = Map<Tree, Int>(), pairs = List<(Tree, Tree)>()
  for step in steps {
    match step {
      :enter(tree, people, wanted) => {
        borders = wanted.filter(it => it != tree and people_in.has(it))
        entry = Entry {
          name: tree.name,
          population: people,
          borders: borders.map(it => "{it.name}"),
        }

        if find(town, tree.name) is some(place) {
          update(edit town, place, entry)
        } else {
          add(edit town, [entry])
        }

        people_in[tree] = people
        pairs = pairs.filter(((a, b)) => a != tree and b != tree) + borders.map(it => (tree, it))
      }
      :delete(tree) => if find(town, tree.name) is some(place) {
        remove(edit town, place)
        _ = people_in.swap_remove(tree)
        pairs.retain(((a, b)) => a != tree and b != tree)
      }
    }

    trees = town.neighborhoods.filter_map(it => Tree.from_name(it.name))
    expect trees.size == people_in.size
    for a, tree in trees {
      expect town.population([a]) == people_in[tree]
      for b, other in trees {
        expect town.touches(a, b) == (pairs.has((tree, other)) or pairs.has((other, tree)))
      }
    }
  }
}

test "neighborhoods that are added together get just the borders that they name" (
  pairs: List<(u8, u8)>,
) {
  names = entries(six_blocks()).map(it => "{it.name}") + List.filled_by(4, i => "Block {i}")
  wanted = pairs.map(((a, b)) => (6 + Int(a) % 4, Int(b) % 10)).filter(((a, b)) => a != b)
  var town = six_blocks()
  add(edit town, List.filled_by(4, i => Entry {
    name: names[6 + i],
    population: 1,
    borders: wanted.filter(it => it.0 == 6 + i).map(it => names[it.1].upper_ascii()),
  }))

  for a in 0..10 {
    for b in 0..10 {
      expect town.touches(a, b)
        == (six_blocks().touches(a, b) or wanted.has((a, b)) or wanted.has((b, a)))
    }
  }
}
