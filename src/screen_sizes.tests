// Where things are on the screen, which these measure in Chromium.
import test_tabs { BoundingBox, BrowserTab, css, open_blank_tab }
import server/scenarios { becomes_true, wait }
import ../share/limits { Limits }
import ../share/plan { Plan, by_columns }
import ../share/town { grid_town, street }
import ./account { joined, sign_in_by_form, signed_in }
import ./call_helpers { correct_now, entered, opened, save_draft }
import ./main { play }
import ./proposals
import ./sample_town { alder_bay }
import ./screen_helpers { anns_tab, finish, outlook }

with scenarios, test_tabs

fn phone_of(name: Str, id: Str) -> BrowserTab {
  phone = open_blank_tab("phone")
  phone.add_touch_screen()
  phone.resize(390, 800)
  phone.visit("/exercises/{id}/draw")
  sign_in_by_form(phone, name, "a-password")
  phone
}

fn holds(outer: BoundingBox, inner: BoundingBox) -> Bool {
  outer.x <= inner.x
    and outer.y <= inner.y
    and inner.x + inner.width <= outer.x + outer.width
    and inner.y + inner.height <= outer.y + outer.height
}

// Whether all of some match is between the bars at the top and the bottom of the phone.
fn is_in_view(phone: BrowserTab, target: Str) -> Bool {
  (header, nav) = (phone.bounding_box(css(".shell > header")), phone.bounding_box(css("nav")))
  top = header.y + header.height
  window = BoundingBox { x: 0.0, y: top, width: 390.0, height: nav.y - top }
  phone.bounding_boxes(target).any(it => holds(window, it))
}

fn covers_land(tab: BrowserTab, target: Str) -> Bool {
  land = tab.bounding_boxes(css(".land"))
  tab.bounding_boxes(target).any(box => land.any(it => it.overlaps(box)))
}

// A badge starts at its tile's left margin, and has to leave as much on the right.
fn expect_badges_fit(tab: BrowserTab) {
  badges = tab.bounding_boxes(css(".tile .badge"))
  for at, tile in tab.bounding_boxes(css(".tile:has(.badge)")) {
    margin = badges[at].x - tile.x
    expect margin > 8.0 and badges[at].width <= tile.width - 2.0 * margin
  }
}

test "on a phone, the map, the total and the warning are in view together" {
  play(() => {
    _ = joined("ann")
    phone = phone_of("ann", opened(signed_in("admin"), alder_bay()))
    map = phone.bounding_box(css(".map"))
    for name in ["Salt Marsh", "Dockyards", "Little Lisbon", "Union Station", "Southbank"] {
      phone.tap(css("[data-name='{name}']"))
      expect phone.bounding_box(css(".map")) == map
    }

    expect is_in_view(phone, css(".map"))
    expect is_in_view(phone, css("strong", text: "Stranded pocket"))
    expect is_in_view(phone, css("strong", text: "20,690"))
    expect not covers_land(phone, css("button"))
  })
}

test "on a phone, the outlook is in view with the whole map" {
  play(() => {
    _ = joined("ann")
    phone = phone_of("ann", opened(signed_in("admin"), alder_bay()))
    for name in ["Old Town", "Market Cross", "St. Brigid", "Union Station"] {
      phone.tap(css("[data-name='{name}']"))
    }

    expect outlook(phone) == "Can't be finished"
    expect is_in_view(phone, css(".map"))
    expect is_in_view(phone, css("strong", text: "Can't be finished"))
    expect not covers_land(phone, css(".at-a-glance"))
  })
}

test "on a phone, the sample's names are large enough to read, and clear of each other" {
  play(() => {
    _ = joined("ann")
    phone = phone_of("ann", opened(signed_in("admin"), alder_bay()))
    phone.tap(css("[data-name='Quarry Hill']"))
    expect phone.texts(css(".map text"))[..3] == ["Quarry Hill D1", "Northgate +", "College Park"]

    // A font's size is in the map's units, of which the picture is 1,000 wide.
    scale = phone.bounding_box(css(".map")).width / 1000.0
    for nth in 1..=24 {
      size = phone.attribute(css(".map text:nth-of-type({nth})"), "font-size")?.to_float()
      expect size is some(units) and units * scale >= 9.5
    }

    finish(phone)
    labels = phone.bounding_boxes(css(".map text"))
    for at, label in labels { expect not labels[..at].any(other => other.overlaps(label)) }
    expect not phone.overflows_horizontally(css("html"))
  })
}

test "on a phone, the zoom buttons are clear of the sample's land, and can be tapped" {
  play(() => {
    _ = joined("ann")
    phone = phone_of("ann", opened(signed_in("admin"), alder_bay()))
    expect not covers_land(phone, css(".zoomable button"))
    width = phone.bounding_box(css(".map")).width
    phone.tap("Zoom in")
    wait(1s)
    expect phone.bounding_box(css(".map")).width == 2.0 * width
  })
}

test "what a district needs fits inside its tile's margins" {
  play(() => {
    tab = anns_tab(alder_bay())
    tab.click("Add The Spit")
    expect tab.texts(css(".tile .badge")) == ["Needs 14,740 more"]
    expect_badges_fit(tab)
  })
}

test "on a phone, no kind of step moves the map, even once she has submitted" {
  set_time_limit(2m)
  play(() => {
    (id, ann) = (opened(signed_in("admin")), joined("ann"))
    ann.send(Server.proposals.submit(id, by_columns))
    save_draft(ann, id, by_columns)
    phone = phone_of("ann", id)
    phone.resize(each(320, 390, 600), 800)
    map = phone.bounding_box(css(".map"))
    for name in ["Fern", "Fern", "Elm", "Elm", "Birch", "Birch", "Cedar", "Elm"] {
      wait(1s)  // A double tap would zoom.
      phone.tap(css("[data-name={name}]"))
      expect phone.bounding_box(css(".map")) == map
    }

    expect phone.is_visible("Nearly there")
  })
}

test "on a phone, the list of corrections never moves the map" {
  play(() => {
    (admin, ann) = (signed_in("admin"), joined("ann"))
    id = opened(admin)
    ann.send(Server.proposals.submit(id, by_columns))
    (name, screen) = each(("ann", "draw"), ("admin", "setup"))
    phone = phone_of(name, id)
    phone.visit("/exercises/{id}/{screen}")
    map = phone.bounding_box(css(".map"))
    for count in 1..=5 {
      correct_now(admin, id, 0, 10 + count)
      expect becomes_true(5s, () => phone.count(css(".corrections li")) == count)
      expect phone.bounding_box(css(".map")) == map
    }

    expect not phone.overflows_horizontally(css("html"))
  })
}

test "however little room is left under the map, the total and the first warning are in view" {
  play(() => {
    (id, ann) = (opened(signed_in("admin")), joined("ann"))
    save_draft(ann, id, Plan { districts: [[2], [5], [0, 1, 4]] })
    phone = phone_of("ann", id)
    map = phone.bounding_box(css(".map"))
    needed = map.y + map.height + phone.bounding_box(css("nav")).height
    for spare in [1, 25, 50, 200] {
      phone.resize(390, needed.to_int_clamped(0, 800) + spare)
      expect is_in_view(phone, css(".map"))
      expect is_in_view(phone, css("strong", text: "70"))
      expect is_in_view(phone, css("strong", text: outlook(phone)))
      expect is_in_view(phone, css("strong", text: "Stranded pocket"))
    }
  })
}

test "what's under a phone's map follows her steps" {
  play(() => {
    (id, ann) = (opened(signed_in("admin"), street()), joined("ann"))
    save_draft(ann, id, Plan { districts: [[0, 1, 2], [3, 4, 5, 6]] })
    (phone, lines) = (phone_of("ann", id), css(".at-a-glance > *"))
    expect outlook(phone) == "Can't be finished"
    expect phone.texts(lines)
      == ["District 2 · 40", "Can't be finished", "What's left won't divide"]
    phone.click(css(".tile:first-child"))
    expect phone.texts(lines)
      == ["District 1 · 30", "Can't be finished", "What's left won't divide"]
    phone.click("Undo")
    expect outlook(phone) == "Can be finished"
    expect phone.texts(lines) == ["District 2 · 30", "Can be finished"]
  })
}

const widths = [320, 390, 700, 900, 1024, 1280, 1920]

// Land can be anywhere in the picture, so this holds for any town.
test "no screen's zoom buttons are over its map, at any width" {
  set_time_limit(2m)
  play(() => {
    admin = signed_in("admin")
    id = opened(admin)
    joined("ann").send(Server.proposals.submit(id, by_columns))
    for tab in [admin.open_tab("/"), phone_of("admin", id)] {
      for screen in ["draw", "results", "proposals"] {
        tab.visit("/exercises/{id}/{screen}")
        for width in widths {
          tab.resize(width, 800)
          map = tab.bounding_box(css(".map"))
          expect not tab.bounding_boxes(css(".zoomable button")).any(it => it.overlaps(map))
        }
      }
    }
  })
}

test "every verdict fits its tile, at any width and with the largest populations" {
  play(() => {
    var town = grid_town(8, 1, Limits { smallest: 999_000_000, largest: 1_000_000_000 })
    for edit block in town.neighborhoods { block.population = 500_000_000 }
    tab = anns_tab(town, [[0, 2], [1], [3, 4, 5], [6, 7]])
    for width in widths {
      tab.resize(width, 800)
      expect_badges_fit(tab)
    }
  })
}

test "the list of neighbors leaves the middle of Save clear" {
  play(() => {
    admin = signed_in("admin")
    tab = admin.open_tab("/exercises/{entered(admin)}/setup")
    tab.resize(each(320, 390, 1280), 800)
    tab.click("Edit Ash")
    tab.type("Borders", "e")
    (list, save) = (tab.bounding_box(css("dialog [role=listbox]")), tab.bounding_box("Save"))
    expect list.x + list.width < save.x + save.width / 2.0
  })
}
