// Scenes of staff reporting answers through the page.
import test_server
import test_tabs { BrowserTab, css, role }
import server/scenarios { TestClient, becomes_true, wait }
import ../share/demand { Offer }
import ./answers
import ./helpers {
  add_sample, delete_sample, enter, invited, offers, report_all, sign_in_by_form, signed_in,
}
import ./main { play }
import ./samples

with scenarios, test_tabs

// Returns the buyer, a mug's id, and Ann's tab with that mug open.
fn at_the_till() -> (TestClient, Text, BrowserTab) {
  buyer = signed_in("buyer")
  mug = add_sample(buyer, "Mug")
  tab = invited("ann").open_tab("/samples/{mug}")
  (buyer, mug, tab)
}

test "staff tap a price, type one, report no interest, and undo the last" {
  play(() => {
    (buyer, mug, tab) = at_the_till()
    tab.click("$10")
    tab.click("No interest")
    tab.type("Another amount", "12.5")
    tab.click("Record")
    expect tab.is_visible("Recorded: $12.50") and tab.value("Another amount") == ""
    expect offers(buyer, mug) == [:up_to(12.50), :no_interest, :up_to(10)]

    tab.click("Undo")
    expect offers(buyer, mug) == [:no_interest, :up_to(10)]
  })
}

test "Undo doesn't take the visitor before, while the last answer is still being saved" {
  play(() => {
    (buyer, mug, tab) = at_the_till()
    tab.click("$10")
    tab.set_network(:late_request(2s))
    tab.click("$20")
    expect becomes_true(5s, () => tab.is_visible("Undo"))
    tab.click("Undo")
    wait(5s)
    expect offers(buyer, mug) == [:up_to(10)]
  })
}

test "staff are told which answer is still counted if Undo fails" {
  play(() => {
    (buyer, mug, tab) = at_the_till()
    tab.click("$10")
    tab.set_network(:offline)
    tab.click("Undo")
    wait(1m)
    tab.set_network(:ok)
    wait(10m)
    expect offers(buyer, mug) == [:up_to(10)]
    expect shows(tab, "Still counted: $10.00 for Mug.")
  })
}

test "staff are told why an answer is still counted if its sample is put away before Undo arrives" {
  play(() => {
    (buyer, mug, tab) = at_the_till()
    tab.click("$10")
    tab.set_network(:late_request(2s))
    tab.click("Undo")
    buyer.send(Server.samples.set_on_counter(mug, false))
    wait(8s)
    expect shows(
      tab,
      "Still counted: $10.00 for Mug. This sample is off the counter, so only the buyer can remove its answers.",
    )
    expect offers(buyer, mug) == [:up_to(10)]
  })
}

test "Undo doesn't say that an answer is still counted once the buyer has removed it" {
  play(() => {
    (buyer, mug, tab) = at_the_till()
    tab.click("$10")
    buyer.send(Server.answers.remove(mug, buyer.send(Server.answers.list(mug))[0].id))
    wait(2s)
    tab.click("Undo")
    expect not shows(tab, "counted")
  })
}

test "a reload while Undo is offered doesn't tempt staff to report the answer again" {
  play(() => {
    (buyer, mug, tab) = at_the_till()
    tab.click("$10")
    tab.reload()
    expect not shows(tab, "may not have been saved") and not shows(tab, "counted")
    expect offers(buyer, mug) == [:up_to(10)]
  })
}

test "a colleague's answer doesn't move the price buttons" {
  play(() => {
    (buyer, mug, tab) = at_the_till()
    report_all(buyer, mug, [3])
    expect becomes_true(15s, () => not tab.is_visible("No answers yet"))
    expect tab.texts(css(".quick-prices button"))[0] == "$5"
    tab.reload()
    expect tab.texts(css(".quick-prices button"))[0] == "$3"
  })
}

test "an amount that isn't a price is refused" {
  play(() => {
    (buyer, mug, tab) = at_the_till()
    tab.type("Another amount", each("0", "-3", "100000.01"))
    tab.click("Record")
    expect tab.is_visible("Enter a price from 0.01 to 100,000.") and offers(buyer, mug).is_empty()
  })
}

test "a surprising amount is questioned before it's saved" {
  play(() => {
    (buyer, mug, tab) = at_the_till()
    report_all(buyer, mug, [8, 10, 12])
    tab.reload()
    tab.type("Another amount", "1250")
    tab.click("Record")
    tab.click("Correct it")
    expect offers(buyer, mug).size == 3 and tab.value("Another amount") == "1250"

    tab.click("Record")
    tab.click("Yes, record it")
    expect offers(buyer, mug)[0] == :up_to(1_250)
  })
}

test "a tap is counted once, whatever the network does" {
  play(() => {
    (buyer, mug, tab) = at_the_till()
    tab.set_network(each(:lost_request(1), :lost_reply(1), :repeat(5s)))
    tab.click("$10")
    wait(45s)
    expect offers(buyer, mug) == [:up_to(10)]
  })
}

fn shows(tab: BrowserTab, text: Str) -> Bool { tab.has_text(css("body"), text) }

test "two visitors who give the same answer are both counted, whatever the network does" {
  play(() => {
    (buyer, mug, tab) = at_the_till()
    offer: Offer = each(:no_interest, :up_to(10), :up_to(13))
    tab.set_network(
      each(:late_request(2s), :late_reply(2s), :lost_request(1), :lost_reply(1), :repeat(5s))
    )
    enter(tab, offer)
    enter(tab, offer)
    wait(45s)
    expect offers(buyer, mug) == [offer, offer] and not shows(tab, "counted")
  })
}

test "staff see which answers are still being saved" {
  play(() => {
    (_, _, tab) = at_the_till()
    tab.set_network(:late_request(2s))
    for offer in [Offer.no_interest, :no_interest, :up_to(13)] { enter(tab, offer) }
    expect tab.is_visible("Saving: No interest, No interest, $13.00") and not shows(tab, "Recorded")
    wait(3s)
    expect tab.is_visible("Recorded: $13.00") and not shows(tab, "Saving")
  })
}

type DoubleTap = mouse | finger | key

test "a double tap is counted once, and staff are told so" {
  play(() => {
    (buyer, mug, tab) = at_the_till()
    button = each("No interest", "$10")
    match each(DoubleTap.all) {
      :mouse => tab.double_click(button)
      :finger => for _ in 0..2 { tab.tap(button) }
      :key => for _ in 0..2 { tab.press_in(button, "enter") }
    }

    expect shows(tab, "A double tap counts once.") and offers(buyer, mug).size == 1
    wait(1s)
    tab.press_in(button, "enter")
    expect offers(buyer, mug).size == 2
  })
}

test "quick taps on different answers all count, and a typed one counts once" {
  play(() => {
    (buyer, mug, tab) = at_the_till()
    for button in ["$10", "No interest", "$10"] { tab.tap(button) }
    tab.type("Another amount", "13")
    tab.double_click("Record")
    expect offers(buyer, mug) == [:up_to(13), :up_to(10), :no_interest, :up_to(10)]
  })
}

test "answers that are on their way are saved in order, even if staff move on" {
  play(() => {
    (buyer, mug, tab) = at_the_till()
    tab.set_network(:late_request(2s))
    for offer in [Offer.no_interest, :up_to(13), :no_interest] { enter(tab, offer) }
    tab.click(each("Counter", "Sign out"))
    wait(45s)
    expect offers(buyer, mug) == [:no_interest, :up_to(13), :no_interest]
  })
}

test "the same answer is counted again on a pad that was redrawn while the first was on its way" {
  play(() => {
    (buyer, mug, tab) = at_the_till()
    tab.set_network(:late_request(2s))
    tab.click("No interest")
    tab.click(role(:tab, "Answers"))
    tab.click(role(:tab, "Demand"))
    tab.click("No interest")
    wait(45s)
    expect offers(buyer, mug) == [:no_interest, :no_interest]
  })
}

test "after a tap that's in doubt, the same tap is counted as another visitor" {
  play(() => {
    (buyer, mug, tab) = at_the_till()
    (offer, text) = each((Offer.no_interest, "No interest"), (Offer.up_to(13), "$13.00"))
    tab.set_network(:lost_reply(test_server.every_time))
    enter(tab, offer)
    wait(1m)
    tab.set_network(:ok)
    wait(10m)
    expect shows(tab, "May not be counted: {text} for Mug. Look under Answers")

    enter(tab, offer)
    expect tab.is_visible("Recorded: {text}") and offers(buyer, mug) == [offer, offer]
    tab.click("Undo")
    expect offers(buyer, mug) == [offer]
  })
}

test "after a tap that never arrived, the same tap is counted at once" {
  play(() => {
    (buyer, mug, tab) = at_the_till()
    tab.set_network(each(:lost_request(test_server.every_time), :offline))
    tab.click("No interest")
    wait(1m)
    tab.set_network(:ok)
    wait(10m)
    expect shows(tab, "counted: No interest for Mug.") and offers(buyer, mug).is_empty()
    tab.click("No interest")
    expect tab.is_visible("Recorded: No interest") and offers(buyer, mug) == [:no_interest]
  })
}

test "staff are told of each answer that couldn't be sent, until they dismiss it" {
  play(() => {
    (buyer, mug, tab) = at_the_till()
    tab.set_network(:offline)
    for offer in [Offer.up_to(10), :up_to(13)] { enter(tab, offer) }
    expect not tab.is_visible("Recorded: $10.00")
    wait(1m)
    tab.set_network(:ok)
    tab.click("No interest")
    wait(10m)
    expect shows(tab, "Not counted: $10.00 for Mug. The server can't be reached")
    expect shows(tab, "Not counted: $13.00 for Mug. The server can't be reached")
    expect offers(buyer, mug) == [:no_interest]
  })
}

test "staff whose session had ended are told which answer was lost, once they sign in again" {
  play(() => {
    (buyer, ann) = (signed_in("buyer"), invited("ann"))
    mug = add_sample(buyer, "Mug")
    tab = ann.open_tab("/samples/{mug}")
    tab.set_network(:late_request(2s))
    tab.click("$10")
    _ = ann.post("/_calls/sign_out", "")
    wait(20s)
    sign_in_by_form(tab, "ann", "a-password")
    expect shows(tab, "Not counted: $10.00 for Mug.") and offers(buyer, mug).is_empty()
  })
}

test "staff are told if a reload lost an answer that was waiting its turn" {
  play(() => {
    (buyer, mug, tab) = at_the_till()
    tab.set_network(:late_request(2s))
    tab.click("$10")
    tab.click("No interest")
    tab.reload()
    wait(20s)
    expect shows(tab, "Your last change wasn't saved") and offers(buyer, mug) == [:up_to(10)]
  })
}

test "staff are told by name of each answer that a reload may have lost" {
  play(() => {
    (buyer, mug, tab) = at_the_till()
    tab.set_network(:late_request(2s))
    for offer in [Offer.up_to(10), :up_to(13), :no_interest] { enter(tab, offer) }
    tab.reload()
    wait(20s)
    expect offers(buyer, mug) == [:up_to(10)]
    expect shows(tab, "May not be counted: $13.00 for Mug. Look under Answers")
    expect shows(tab, "May not be counted: No interest for Mug. Look under Answers")

    // They're told once, or they might report those visitors a second time.
    tab.reload()
    expect not shows(tab, "counted")
  })
}

test "an answer that fails while staff are signing out is named when they next sign in" {
  play(() => {
    (_, _, tab) = at_the_till()
    tab.set_network(:offline)
    tab.click("$10")
    tab.click("Sign out")
    wait(1m)
    tab.set_network(:ok)
    tab.visit("/")
    expect not shows(tab, "Mug")
    sign_in_by_form(tab, "ann", "a-password")
    expect shows(tab, "counted: $10.00 for Mug.")
  })
}

test "a notice that came just before the tab was closed is shown again" {
  play(() => {
    (buyer, ann) = (signed_in("buyer"), invited("ann"))
    mug = add_sample(buyer, "Mug")
    tab = ann.open_tab("/samples/{mug}")
    tab.set_network(:offline)
    tab.click("$10")
    expect becomes_true(1m, () => shows(tab, "Not counted"))
    tab.set_network(:ok)
    tab.close()
    expect shows(ann.open_tab("/"), "Not counted: $10.00 for Mug.")
  })
}

test "staff are told if the buyer deleted the sample just before their answer came" {
  play(() => {
    (buyer, mug, tab) = at_the_till()
    tab.set_network(:late_request(2s))
    tab.click("$10")
    delete_sample(buyer, mug)
    wait(8s)
    expect shows(tab, "Not counted: $10.00 for Mug. That sample isn't here.")
  })
}

test "staff are told if the buyer put the sample away just before their answer came" {
  play(() => {
    (buyer, mug, tab) = at_the_till()
    tab.set_network(:late_request(2s))
    tab.click("$10")
    buyer.send(Server.samples.set_on_counter(mug, false))
    wait(8s)
    expect tab.has_text(css("body"), "taken off the counter, so that answer wasn't saved.")
    expect offers(buyer, mug).is_empty() and not tab.is_visible("Record")
  })
}

test "the answers are listed newest first, and staff can remove just their own" {
  play(() => {
    (buyer, mug, tab) = at_the_till()
    tab.click("$10")
    report_all(buyer, mug, [25], uninterested: 1)
    tab.click(role(:tab, "Answers"))
    expect tab.texts(css(".offer")) == ["No interest", "$25.00", "$10.00"]
    expect tab.count(css("tbody button")) == 1

    tab.click("Remove $10.00 from ann")
    tab.click("Remove it")
    expect tab.texts(css(".offer")) == ["No interest", "$25.00"]
  })
}

test "searching the answers finds one by the words that its row shows" {
  play(() => {
    (buyer, mug, tab) = at_the_till()
    report_all(buyer, mug, [8, 12.50], uninterested: 1)
    tab.click(role(:tab, "Answers"))
    shown = each("No interest", "$12.50")
    tab.type("Search", shown)
    wait(1s)
    expect tab.texts(css(".offer")) == [shown]
  })
}
