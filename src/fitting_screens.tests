// Scenes of whether the screens, the cards and the top bar fit. These need a real browser's layout.
import test_tabs { BoundingBox, BrowserTab, css }
import server/scenarios
import ./helpers { add_sample, are_apart_within, busy_shop, invited, open_on_device, signed_in }
import ./main { play }
import ./roles { Role }

with scenarios, test_tabs

test "every screen fits a phone" {
  set_time_limit(2m)
  play(() => {
    scarf = busy_shop()
    tab = signed_in("buyer").open_tab("/")
    tab.resize(360, 740)
    for address in [
      "/",
      "/samples/{scarf}",
      "/samples/{scarf}/edit",
      "/samples/{scarf}?tab=answers",
      "/samples/{scarf}?tab=profit",
      "/compare",
      "/people",
      "/account",
    ] {
      tab.visit(address)
      expect not tab.overflows_horizontally(css("html"))
    }
  })
}

fn expect_bar_fits(tab: BrowserTab, width: Int, links: Int) {
  tab.resize(width, 740)
  parts = tab.bounding_boxes(css(".brand, nav a, .shell > header button"))
  expect parts.size == links + 2
  expect are_apart_within(parts, BoundingBox { x: 0.0, y: 0.0, width: F64(width), height: 740.0 })
  for part in ["html", ".shell > header", ".brand > span", "nav", ".shell > header button"] {
    expect not tab.overflows_horizontally(css(part))
  }

  // The bar stays on one line.
  (brand, sign_out) = (parts[0], parts[links + 1])
  expect brand.x < sign_out.x and sign_out.y < brand.y + brand.height
}

test "a card, the buyer's navigation and Sign out are whole, from a phone to a desk" {
  set_time_limit(2m)
  play(() => {
    buyer = signed_in("buyer")
    _ = add_sample(buyer, "Water lilies silk scarf")
    tab = open_on_device(buyer, "/", has_touch: each(false, true))
    for width in [360, 768, 769, 820, 900, 1_280] {
      expect_bar_fits(tab, width, links: 4)
      expect tab.texts(css("nav a")) == ["Counter", "Compare", "People", "Settings"]

      // A phone's bar has no name in it.
      if width > 768 { expect not tab.overflows_horizontally(css(".user-name")) }

      words = css(".sample-card :is(h3, .muted, .badge)")
      expect tab.texts(words)
        == ["Water lilies silk scarf", "0 visitors asked", "Needs more answers"]
      expect are_apart_within(tab.bounding_boxes(words), tab.bounding_box(css(".sample-card")))
      for part in ["", "h3", ".muted", ".badge"] {
        expect not tab.overflows_horizontally(css(".sample-card {part}"))
      }
    }
  })
}

test "the top bar fits at any width, however long the name of whoever is signed in" {
  set_time_limit(3m)
  (name, role, links) = each(
    (Text("Alexandra Featherstone-Montgomery"), Role.buyer, 4),
    ("W".repeat(100), Role.buyer, 4),
    ("W".repeat(100), Role.staff, 2),
  )

  play(() => {
    tab = open_on_device(invited("di", role, full_name: name), "/", has_touch: each(false, true))

    // The layout changes after 768, and again after 960.
    for width in [768, 769, 960, 961, 1_920] { expect_bar_fits(tab, width, links) }
    for width in 360..1_300 by 47 { expect_bar_fits(tab, width, links) }
  })
}
