// Scenes of Compare, and of the spreadsheet that it downloads.
import test_tabs { css }
import server/scenarios { wait }
import ../share/costs { Costs }
import ./helpers { add_mug, add_sample, downloaded_lines, invited, report_all, signed_in }
import ./main { play }
import ./samples

with scenarios, test_tabs

test "the comparison puts the most profitable first, and is refused to staff" {
  play(() => {
    buyer = signed_in("buyer")
    _ = add_mug(buyer)
    _ = add_sample(buyer, "Vase")
    tote = add_sample(buyer, "Tote", Costs { setup: 700, unit: 5, audience: 100 })
    report_all(buyer, tote, [9])
    buyer.send(Server.samples.set_on_counter(tote, false))

    rows = buyer.open_tab("/compare").texts(css("td")).chunks(8).map(cells => cells.join(" | "))
    expect rows == [
      "Mug Needs more answers | On | 5 | $10.00 | 100 | 100 at $2.00 | $300.00 | $7.00–$10.00, $22.00–$30.00",
      "Tote Needs more answers | Off | 1 | $9.00 | 100 | 100 at $5.00 | -$300.00 | At no price",
      "Vase | On | 0 | – | – | – | – | –",
    ]
    expect invited("ann").open_tab("/compare").is_visible("That's only for the shop's buyer.")
  })
}

test "searching the comparison finds a sample by the words that its row shows" {
  play(() => {
    buyer = signed_in("buyer")
    _ = add_mug(buyer, setup: 900)
    _ = add_sample(buyer, "Vase")
    tab = buyer.open_tab("/compare")
    tab.type("Search", each("$10.00", "100 at $2.00", "-$100.00", "Needs more answers"))
    wait(1s)
    expect tab.texts(css(".row-link")) == ["Mug"]
  })
}

test "the buyer downloads the comparison as a spreadsheet" {
  play(() => {
    buyer = signed_in("buyer")
    _ = add_mug(buyer)
    expect downloaded_lines(buyer.open_tab("/compare")) == [
      "sample,currency,setup_cost,unit_cost,audience,asked,price,sales,profit,breaks_even,minimum_order,price_breaks,order,order_unit_cost,unsold",
      "Mug,USD,500.00,2.00,125,5,10.00,100,300.00,7.00 to 10.00 and 22.00 to 30.00,,,100,2.00,0",
    ]
  })
}
