// Scenes of answers that weren't counted, whose notices staff may have had no chance to read.
import test_tabs { BrowserTab, css, open_blank_tab }
import server/scenarios { wait }
import ./account { joined, sign_in_by_form, signed_in }
import ./counter { offers }
import ./main { play }
import ./samples { add_sample }

with scenarios, test_tabs

// Returns the answers that the page says weren't counted, such as "$5.00 for Mug".
fn named(tab: BrowserTab) -> List<Text> {
  tab.texts(css(".toast")).filter_map(notice => {
    rest = try notice.strip_prefix("Not counted: ")
    Text(rest.cut_text(". ").0)
  })
}

test "answers that are lost in a hidden tab are named on the next page, until they've been read" {
  play(() => {
    (buyer, ann) = (signed_in("buyer"), joined("ann"))
    mug = add_sample(buyer, "Mug")
    tab = ann.open_tab("/samples/{mug}")
    tab.set_network(:offline)
    for button in ["$5", "$8", "$10"] { tab.click(button) }
    tab.hide()
    wait(3m)
    tab.close()

    next = open_blank_tab("ann")
    next.set_network(:ok)
    next.visit("/")
    expect named(next) == ["$5.00 for Mug", "$8.00 for Mug", "$10.00 for Mug"]
    expect offers(buyer, mug).is_empty()

    wait(15s)
    next.reload()
    expect named(next).is_empty()
  })
}

const three_answers: List<Text> = ["$10.00 for Mug", "$15.00 for Mug", "No interest for Mug"]

// Returns Ann's tab, which has been asking her to sign in again for 25 seconds.
fn lose_three_with_the_session(mug: Str) -> BrowserTab {
  ann = joined("ann")
  tab = ann.open_tab("/samples/{mug}")
  tab.set_network(:late_request(2s))
  for button in ["$10", "$15", "No interest"] { tab.click(button) }
  _ = ann.post("/_calls/sign_out", "")
  wait(25s)
  expect tab.is_visible("Your session has ended.")
  tab
}

test "answers that are lost with the session are named, however she comes to sign in again" {
  play(() => {
    buyer = signed_in("buyer")
    mug = add_sample(buyer, "Mug")
    tab = lose_three_with_the_session(mug)
    if each(false, true) {
      tab.click("Start again")
    } else {
      tab.click("Forgot your password?")
      tab.visit("/")
    }

    sign_in_by_form(tab, "ann", "a-password")
    expect named(tab) == three_answers and offers(buyer, mug).is_empty()
  })
}

test "a colleague who signs in first isn't shown them, and they wait for her" {
  play(() => {
    (mug, _) = (add_sample(signed_in("buyer"), "Mug"), joined("bo"))
    tab = lose_three_with_the_session(mug)
    sign_in_by_form(tab, "bo", "a-password")
    wait(15s)
    expect tab.is_visible("Sign out") and not tab.screen().contains("counted")

    tab.click("Sign out")
    sign_in_by_form(tab, "ann", "a-password")
    expect named(tab) == three_answers
  })
}
