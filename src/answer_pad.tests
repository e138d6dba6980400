// Scenes of the pad, where each visitor's answer is counted once.
import test_tabs { css, role }
import server/scenarios { becomes_true, wait }
import ../share/demand { Offer }
import ./helpers { at_the_till, enter, offers, report_all, shows }
import ./main { play }

with scenarios, test_tabs

test "staff tap a price, type one, report no interest, and undo the last" {
  play(() => {
    (buyer, mug, tab) = at_the_till()
    tab.click("$10")
    tab.click("No interest")
    tab.type("Another amount", "12.5")
    tab.click("Record")
    expect tab.is_visible("Recorded: $12.50") and tab.value("Another amount") == ""
    expect offers(buyer, mug) == [:up_to(12.50), :no_interest, :up_to(10)]

    tab.click("Undo")
    expect offers(buyer, mug) == [:no_interest, :up_to(10)]
  })
}

test "a colleague's answer doesn't move the price buttons" {
  play(() => {
    (buyer, mug, tab) = at_the_till()
    report_all(buyer, mug, [3])
    expect becomes_true(15s, () => not tab.is_visible("No answers yet"))
    expect tab.texts(css(".quick-prices button"))[0] == "$5"
    tab.reload()
    expect tab.texts(css(".quick-prices button"))[0] == "$3"
  })
}

test "an amount that isn't a price is refused" {
  play(() => {
    (buyer, mug, tab) = at_the_till()
    tab.type("Another amount", each("0", "-3", "100000.01"))
    tab.click("Record")
    expect tab.is_visible("Enter a price from 0.01 to 100,000.") and offers(buyer, mug).is_empty()
  })
}

test "a surprising amount is questioned before it's saved" {
  play(() => {
    (buyer, mug, tab) = at_the_till()
    report_all(buyer, mug, [8, 10, 12])
    tab.reload()
    tab.type("Another amount", "1250")
    tab.click("Record")
    tab.click("Correct it")
    expect offers(buyer, mug).size == 3 and tab.value("Another amount") == "1250"

    tab.click("Record")
    tab.click("Yes, record it")
    expect offers(buyer, mug)[0] == :up_to(1_250)
  })
}

test "a tap is counted once, whatever the network does" {
  play(() => {
    (buyer, mug, tab) = at_the_till()
    tab.set_network(each(:lost_request(1), :lost_reply(1), :repeat(5s)))
    tab.click("$10")
    wait(45s)
    expect offers(buyer, mug) == [:up_to(10)]
  })
}

test "two visitors who give the same answer are both counted, whatever the network does" {
  play(() => {
    (buyer, mug, tab) = at_the_till()
    offer: Offer = each(:no_interest, :up_to(10), :up_to(13))
    tab.set_network(
      each(:late_request(2s), :late_reply(2s), :lost_request(1), :lost_reply(1), :repeat(5s))
    )
    enter(tab, offer)
    enter(tab, offer)
    wait(45s)
    expect offers(buyer, mug) == [offer, offer] and not shows(tab, "counted")
  })
}

test "staff see which answers are still being saved" {
  play(() => {
    (_, _, tab) = at_the_till()
    tab.set_network(:late_request(2s))
    for offer in [Offer.no_interest, :no_interest, :up_to(13)] { enter(tab, offer) }
    expect tab.is_visible("Saving: No interest, No interest, $13.00") and not shows(tab, "Recorded")
    wait(3s)
    expect tab.is_visible("Recorded: $13.00") and not shows(tab, "Saving")
  })
}

type DoubleTap = mouse | finger | key

test "a double tap is counted once, and staff are told so" {
  play(() => {
    (buyer, mug, tab) = at_the_till()
    button = each("No interest", "$10")
    match each(DoubleTap.all) {
      :mouse => tab.double_click(button)
      :finger => for _ in 0..2 { tab.tap(button) }
      :key => for _ in 0..2 { tab.press_in(button, "enter") }
    }

    expect shows(tab, "A double tap counts once.") and offers(buyer, mug).size == 1
    wait(1s)
    tab.press_in(button, "enter")
    expect offers(buyer, mug).size == 2
  })
}

test "quick taps on different answers all count, and a typed one counts once" {
  play(() => {
    (buyer, mug, tab) = at_the_till()
    for button in ["$10", "No interest", "$10"] { tab.tap(button) }
    tab.type("Another amount", "13")
    tab.double_click("Record")
    expect offers(buyer, mug) == [:up_to(13), :up_to(10), :no_interest, :up_to(10)]
  })
}

test "answers that are on their way are saved in order, even if staff move on" {
  play(() => {
    (buyer, mug, tab) = at_the_till()
    tab.set_network(:late_request(2s))
    for offer in [Offer.no_interest, :up_to(13), :no_interest] { enter(tab, offer) }
    tab.click(each("Counter", "Sign out"))
    wait(45s)
    expect offers(buyer, mug) == [:no_interest, :up_to(13), :no_interest]
  })
}

test "the same answer is counted again on a pad that was redrawn while the first was on its way" {
  play(() => {
    (buyer, mug, tab) = at_the_till()
    tab.set_network(:late_request(2s))
    tab.click("No interest")
    tab.click(role(:tab, "Answers"))
    tab.click(role(:tab, "Demand"))
    tab.click("No interest")
    wait(45s)
    expect offers(buyer, mug) == [:no_interest, :no_interest]
  })
}
