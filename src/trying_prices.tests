// Scenes of the box in which the buyer tries a price.
import test_tabs { BrowserTab, css }
import server/scenarios
import ./account { signed_in }
import ./forecasts { add_mug, headline, profit_tab }
import ./main { play }

with scenarios, test_tabs

const box = "Try a price"
const not_a_price = "That isn't a price. Enter just a number from 0.01 to 100,000, with up to two decimals, such as 12.50."

fn mug_tab() -> BrowserTab {
  buyer = signed_in("buyer")
  profit_tab(buyer, add_mug(buyer))
}

fn messages(tab: BrowserTab) -> List<Text> { tab.texts(css("aside .field-error")) }

// The price and the profit in the sums, and then what each chart reads.
fn answer(tab: BrowserTab) -> List<Text> {
  sums = tab.texts(css(".sums dd"))
  totals: List<Text> = if sums.is_empty() { [] } else { [sums[3], sums[8]] }
  totals + tab.texts(css("figcaption strong"))
}

const at_10: List<Text> = ["$10.00", "$300.00", "$10.00", "$300.00", "$10.00", "4 of 5"]
const at_15: List<Text> = ["$15.00", "-$175.00", "$15.00", "$175.00", "$15.00", "1 of 5"]

test "what isn't a price gets a message, and no sums" {
  play(() => {
    tab = mug_tab()
    tab.type(box, each("$15", "12,50", "0", "15.005", "abc"))
    expect answer(tab).is_empty() and tab.count(css(".dot, .rule")) == 0
    expect messages(tab) == [not_a_price] and tab.attribute(box, "aria-invalid") == "true"
    expect headline(tab)[0] == "$10.00"

    tab.type(box, "15")
    expect messages(tab).is_empty() and answer(tab) == at_15
    tab.type(box, "")
    expect messages(tab).is_empty() and answer(tab) == at_10
  })
}
