// Scenes in which the buyer types costs, and then goes where a visitor may be looking on.
import test_tabs { BrowserTab, css, role }
import server/scenarios
import ./account { signed_in }
import ./forecasts { add_mug, profit_tab }
import ./main { play }
import ./samples { add_sample }

with scenarios, test_tabs

const not_kept = "What you typed for a sample couldn't be kept, and may not have been saved."

fn fill_in(tab: BrowserTab) {
  tab.type("Name", "Vase")
  tab.type("Setup cost", "777")
  tab.type("Unit cost", "6.66")
  tab.type("Expected audience", "400")
  tab.click("Add a price break")
  tab.type("Break 1 quantity", "250")
  tab.type("Break 1 cost", "4")
}

fn shows_a_figure(tab: BrowserTab) -> Bool {
  ["777", "6.66", "400", "250"].any(figure => tab.has_text(css("body"), figure))
}

test "typing that's lost on the way back from Settings isn't quoted at the counter or the pad" {
  play(() => {
    buyer = signed_in("buyer")
    (tote, _) = (add_sample(buyer, "Tote"), add_sample(buyer, "Mug"))
    (form, link) =
      each((Text("/samples/new"), "the shop's currency"), ("/samples/{tote}/edit", "Settings"))

    tab = buyer.open_tab(form)
    fill_in(tab)
    tab.click(link)
    tab.back()
    tab.click("Counter")
    expect not shows_a_figure(tab)
    tab.click("Mug")
    expect tab.is_visible("No interest") and not shows_a_figure(tab)

    expect tab.has_text(css("body"), not_kept)
    tab.click("Dismiss")
    expect not tab.has_text(css("body"), not_kept)
  })
}

test "a price that was only tried gets no notice when the buyer switches tabs" {
  play(() => {
    buyer = signed_in("buyer")
    tab = profit_tab(buyer, add_mug(buyer))
    tab.type("Try a price", "45")
    tab.click(role(:tab, each("Answers", "Demand")))
    expect not tab.is_visible("Dismiss")
  })
}
