// Scenes that read back the demand as it's drawn, and compare it with answers worked out by hand.
import test_tabs { css }
import server/scenarios { becomes_true }
import ./helpers { add_sample, dot_position, invited, report_all, signed_in }
import ./main { play }

with scenarios, test_tabs

test "the staircase and its figures follow a colleague's answers" {
  play(() => {
    buyer = signed_in("buyer")
    mug = add_sample(buyer, "Mug")
    tab = invited("ann").open_tab("/samples/{mug}")
    expect tab.is_visible("No answers yet") and tab.texts(css(".stats dd")) == ["0", "0", "–", "–"]

    report_all(buyer, mug, [], uninterested: 1)
    expect becomes_true(15s, () => tab.is_visible("No interest so far"))

    report_all(buyer, mug, [12, 8, 20, 12])
    expect becomes_true(15s, () => tab.texts(css(".stats dd")) == ["5", "1", "$12.00", "$20.00"])
    expect tab.texts(css(".demand-reading")) == ["At $12.00, 3 of 5 would buy (60%)"]

    // A dollar is 4 across, and a visitor is 20 up.
    expect tab.texts(css(".x-tick")) == ["$0", "$5", "$10", "$15", "$20", "$25"]
    expect tab.texts(css(".y-tick")) == ["0", "1", "2", "3", "4", "5"]
    expect tab.attribute(css(".plot polyline"), "points")
      == "0,20 32,20 32,40 48,40 48,80 80,80 80,100"
  })
}

test "pointing at the staircase reads off the nearest step, and the arrow keys move on" {
  play(() => {
    buyer = signed_in("buyer")
    mug = add_sample(buyer, "Mug")
    report_all(buyer, mug, [12, 8, 20, 12], uninterested: 1)
    tab = buyer.open_tab("/samples/{mug}")
    tab.point_at(css(".plot"), tab.bounding_box(css(".plot")).width * 0.7, 20.0)
    expect tab.texts(css(".demand-reading")) == ["At $20.00, 1 of 5 would buy (20%)"]
    expect dot_position(tab, ".chart") == "80,80"
    for _ in 0..3 { tab.press_in(css(".plot"), "left") }
    expect tab.texts(css(".demand-reading")) == ["At $8.00, 4 of 5 would buy (80%)"]
  })
}
