// Undo takes back the last answer. lost_answers.tests has what staff are told when it fails.
import test_tabs
import server/scenarios { becomes_true, wait }
import ./answers
import ./helpers { at_the_till, offers, shows }
import ./main { play }

with scenarios, test_tabs

test "Undo doesn't take the visitor before, while the last answer is still being saved" {
  play(() => {
    (buyer, mug, tab) = at_the_till()
    tab.click("$10")
    tab.set_network(:late_request(2s))
    tab.click("$20")
    expect becomes_true(5s, () => tab.is_visible("Undo"))
    tab.click("Undo")
    wait(5s)
    expect offers(buyer, mug) == [:up_to(10)]
  })
}

test "Undo doesn't say that an answer is still counted once the buyer has removed it" {
  play(() => {
    (buyer, mug, tab) = at_the_till()
    tab.click("$10")
    buyer.send(Server.answers.remove(mug, buyer.send(Server.answers.list(mug))[0].id))
    wait(2s)
    tab.click("Undo")
    expect not shows(tab, "counted")
  })
}

test "a reload while Undo is offered doesn't tempt staff to report the answer again" {
  play(() => {
    (buyer, mug, tab) = at_the_till()
    tab.click("$10")
    tab.reload()
    expect not shows(tab, "may not have been saved") and not shows(tab, "counted")
    expect offers(buyer, mug) == [:up_to(10)]
  })
}
