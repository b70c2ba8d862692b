// Where things are on the screen, which these measure in Chromium.
import test_tabs { BoundingBox, BrowserTab, css, open_blank_tab }
import server/scenarios
import ./account { joined, sign_in_by_form, signed_in }
import ./drafts
import ./exercises { opened_sample }
import ./main { play }

with scenarios, test_tabs

fn anns_phone(id: Str) -> BrowserTab {
  phone = open_blank_tab("phone")
  phone.add_touch_screen()
  phone.resize(390, 800)
  phone.visit("/exercises/{id}/draw")
  sign_in_by_form(phone, "ann", "a-password")
  phone
}

fn holds(outer: BoundingBox, inner: BoundingBox) -> Bool {
  outer.x <= inner.x
    and outer.y <= inner.y
    and inner.x + inner.width <= outer.x + outer.width
    and inner.y + inner.height <= outer.y + outer.height
}

// Whether all of some match is between the bars at the top and the bottom of the phone.
fn is_in_view(phone: BrowserTab, target: Str) -> Bool {
  (header, nav) = (phone.bounding_box(css(".shell > header")), phone.bounding_box(css("nav")))
  top = header.y + header.height
  window = BoundingBox { x: 0.0, y: top, width: 390.0, height: nav.y - top }
  phone.bounding_boxes(target).any(it => holds(window, it))
}

fn covers_land(tab: BrowserTab, target: Str) -> Bool {
  land = tab.bounding_boxes(css(".land"))
  tab.bounding_boxes(target).any(box => land.any(it => it.overlaps(box)))
}

// A badge starts at its tile's left margin, and has to leave as much on the right.
fn expect_badges_fit(tab: BrowserTab) {
  badges = tab.bounding_boxes(css(".tile .badge"))
  for at, tile in tab.bounding_boxes(css(".tile:has(.badge)")) {
    margin = badges[at].x - tile.x
    expect margin > 8.0 and badges[at].width <= tile.width - 2.0 * margin
  }
}

test "on a phone, the map, the total and the warning are in view together" {
  play(() => {
    _ = joined("ann")
    phone = anns_phone(opened_sample(signed_in("admin")))
    map = phone.bounding_box(css(".map"))
    for name in ["Salt Marsh", "Dockyards", "Little Lisbon", "Union Station", "Southbank"] {
      phone.tap(css("[data-name='{name}']"))
      expect phone.bounding_box(css(".map")) == map
    }

    expect is_in_view(phone, css(".map"))
    expect is_in_view(phone, css("strong", text: "Stranded pocket"))
    expect is_in_view(phone, css("strong", text: "20,690"))
    expect not covers_land(phone, css("button"))
  })
}

test "on a phone, the zoom buttons are clear of the sample's land" {
  play(() => {
    _ = joined("ann")
    expect not covers_land(anns_phone(opened_sample(signed_in("admin"))), css(".zoomable button"))
  })
}

test "what a district needs fits inside its tile's margins" {
  play(() => {
    tab = joined("ann").open_tab("/exercises/{opened_sample(signed_in("admin"))}/draw")
    tab.click("Add The Spit")
    expect tab.texts(css(".tile .badge")) == ["Needs 14,740 more"]
    expect_badges_fit(tab)
  })
}
