// Scenes of what the notices cover on a small screen. These need a real browser's layout.
import test_tabs { BrowserTab, css }
import server/scenarios
import ./account { joined, signed_in }
import ./counter { offers }
import ./main { play }
import ./samples { add_sample }

with scenarios, test_tabs

test "on a phone, the navigation, Undo and the pad can all be used after an answer" {
  play(() => {
    buyer = signed_in("buyer")
    mug = add_sample(buyer, "Mug")
    tab = joined("ann").open_tab("/samples/{mug}")
    tab.resize(360, 740)
    tab.click("No interest")

    // These are Undo, two links, the eight prices, Record and No interest.
    controls = [tab.bounding_box("Undo")] + tab.bounding_boxes(css("nav a, .pad button"))
    expect controls.size == 13
    for at, control in controls {
      expect 0.0 <= control.y and control.y + control.height <= 740.0
      expect 0.0 <= control.x and control.x + control.width <= 360.0
      expect controls.count(other => other.overlaps(control)) == 1
      expect at == 0 or not tab.bounding_box(css(".toast")).overlaps(control)
    }

    tab.click("Counter")
    expect tab.address() == "/" and offers(buyer, mug) == [:no_interest]
  })
}
