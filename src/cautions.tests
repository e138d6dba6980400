// The buyer is cautioned while there are too few answers. cards.tests has the counter's badge.
import test_tabs { css }
import server/scenarios
import ./helpers { add_sample, profit_tab, report_all, signed_in }
import ./main { play }

with scenarios, test_tabs

test "the buyer is cautioned until there are enough answers" {
  play(() => {
    buyer = signed_in("buyer")
    tote = add_sample(buyer, "Tote")
    report_all(buyer, tote, [], uninterested: 24)
    expect profit_tab(buyer, tote).is_visible("Nothing to estimate yet")
    report_all(buyer, tote, [9, 9, 9, 9])
    expect profit_tab(buyer, tote).has_text(css(".alert"), "rests on just 4 visitors")
    report_all(buyer, tote, [9])
    expect profit_tab(buyer, tote).has_text(css(".alert"), "Only 29 visitors")
    report_all(buyer, tote, [9])
    expect profit_tab(buyer, tote).count(css(".alert")) == 0
  })
}

test "a sample isn't written off with no caution because its first visitor had no interest" {
  play(() => {
    buyer = signed_in("buyer")
    vase = add_sample(buyer, "Vase")
    report_all(buyer, vase, [], uninterested: 1)
    tab = buyer.open_tab("/compare")
    expect tab.texts(css("td"))
      == ["Vase Needs more answers", "On", "1", "–", "–", "–", "–", "At no price"]

    report_all(buyer, vase, [], uninterested: 29)
    tab.reload()
    expect tab.texts(css("td")) == ["Vase", "On", "30", "–", "–", "–", "–", "At no price"]
  })
}
