// Scenes of whether notices fit, and what they cover. These need a real browser's layout.
import test_tabs { BoundingBox, BrowserTab, css }
import server/scenarios { wait }
import ./helpers { add_sample, invited, offers, signed_in }
import ./main { play }
import ./people

with scenarios, test_tabs

test "on a phone, the navigation, Undo and the pad can all be used after an answer" {
  play(() => {
    buyer = signed_in("buyer")
    mug = add_sample(buyer, "Mug")
    tab = invited("ann").open_tab("/samples/{mug}")
    tab.resize(360, 740)
    tab.click("No interest")

    // These are Undo, two links, the eight prices, Record and No interest.
    controls = [tab.bounding_box("Undo")] + tab.bounding_boxes(css("nav a, .pad button"))
    expect controls.size == 13
    for at, control in controls {
      expect 0.0 <= control.y and control.y + control.height <= 740.0
      expect 0.0 <= control.x and control.x + control.width <= 360.0
      expect controls.count(other => other.overlaps(control)) == 1
      expect at == 0 or not tab.bounding_box(css(".toast")).overlaps(control)
    }

    tab.click("Counter")
    expect tab.address() == "/" and offers(buyer, mug) == [:no_interest]
  })
}

// Returns the navigation's links, Sign out, and the pad's controls, where a notice lies over them.
fn covered(tab: BrowserTab) -> List<BoundingBox> {
  bar = tab.bounding_box(css(".shell > header"))

  // What has been scrolled behind the top bar is hidden anyway.
  on_pad = tab.bounding_boxes(css(".pad :is(button, input)")).filter_map(box => {
    (top, bottom) = (max(box.y, bar.height), box.y + box.height)
    if top < bottom { BoundingBox { ..box, y: top, height: bottom - top } } else { none }
  })

  controls = on_pad + tab.bounding_boxes(css("nav a")) + [tab.bounding_box("Sign out")]
  notices = tab.bounding_boxes(css(".toast"))
  controls.filter(control => notices.any(notice => notice.overlaps(control)))
}

// A longer description puts the pad lower down.
fn till(width: Int, description_size: Int) -> BrowserTab {
  description = "blue ".repeat(description_size / 5)
  mug = add_sample(signed_in("buyer"), "Mug", description: description)
  tab = invited("ann").open_tab("/samples/{mug}")
  tab.resize(width, 740)
  tab
}

// The navigation is at the bottom up to a width of 768.
test "Undo covers no control, at any width and wherever the pad has been scrolled to" {
  set_time_limit(3m)
  play(() => {
    tab = till(width: each(360, 414, 768, 769), description_size: each(0, 150, 500))
    tab.type("Another amount", "100000")
    tab.click("Record")
    for _ in 0..12 {
      expect tab.is_visible("Undo") and covered(tab).is_empty()
      tab.scroll_by(css(".shell > header"), 0.0, 40.0)
    }
  })
}

test "on a phone, Undo and the notice of a double tap or a lost answer together cover no control" {
  set_time_limit(3m)
  play(() => {
    tab = till(width: 360, description_size: each(0, 150, 500))
    if each(false, true) {
      tab.double_click("No interest")
    } else {
      tab.set_network(:offline)
      tab.click("$10")
      wait(1m)
      tab.set_network(:ok)
      tab.click("No interest")
    }

    expect tab.count(css(".toast")) == 2 and covered(tab).is_empty()
  })
}

test "a long list of withdrawn invitations fits a phone, and can be dismissed" {
  play(() => {
    (buyer, _) = (signed_in("buyer"), invited("di", :buyer))
    for i in 0..30 {
      buyer.send(Server.people.invite("Ann", "{"a".repeat(50)}{i}@example.com", :buyer))
    }

    tab = buyer.open_tab("/people")
    tab.resize(360, 740)
    tab.click("Manage di@example.com")
    tab.click("Disable")
    notice = tab.bounding_box(css(".toast"))
    expect 0.0 <= notice.y and notice.y + notice.height <= tab.bounding_box(css("nav")).y
    expect not tab.overflows_horizontally(css(".toast"))
    tab.click("Dismiss")
    expect tab.count(css(".toast")) == 0
  })
}
