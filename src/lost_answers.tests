// Staff are told by name of an answer or an Undo that wasn't saved, or may not have been.
import test_server
import test_tabs { BoundingBox, BrowserTab, css, open_blank_tab, open_tab }
import server/scenarios { becomes_true, wait }
import ../share/demand { Offer }
import ./helpers {
  add_sample, at_the_till, delete_sample, end_session, enter, invited, offers, report_all, shows,
  sign_in_by_form, signed_in,
}
import ./main { play }
import ./samples

with scenarios, test_tabs

// ## What staff are told

test "after a tap that's in doubt, the same tap is counted as another visitor" {
  play(() => {
    (buyer, mug, tab) = at_the_till()
    (offer, text) = each((Offer.no_interest, "No interest"), (Offer.up_to(13), "$13.00"))
    tab.set_network(:lost_reply(test_server.every_time))
    enter(tab, offer)
    wait(1m)
    tab.set_network(:ok)
    wait(10m)
    expect shows(tab, "May not be counted: {text} for Mug. Look under Answers")

    enter(tab, offer)
    expect tab.is_visible("Recorded: {text}") and offers(buyer, mug) == [offer, offer]
    tab.click("Undo")
    expect offers(buyer, mug) == [offer]
  })
}

test "after a tap that never arrived, the same tap is counted at once" {
  play(() => {
    (buyer, mug, tab) = at_the_till()
    tab.set_network(each(:lost_request(test_server.every_time), :offline))
    tab.click("No interest")
    wait(1m)
    tab.set_network(:ok)
    wait(10m)
    expect shows(tab, "counted: No interest for Mug.") and offers(buyer, mug).is_empty()
    tab.click("No interest")
    expect tab.is_visible("Recorded: No interest") and offers(buyer, mug) == [:no_interest]
  })
}

test "staff are told of each answer that couldn't be sent, until they dismiss it" {
  play(() => {
    (buyer, mug, tab) = at_the_till()
    tab.set_network(:offline)
    for offer in [Offer.up_to(10), :up_to(13)] { enter(tab, offer) }
    expect not tab.is_visible("Recorded: $10.00")
    wait(1m)
    tab.set_network(:ok)
    tab.click("No interest")
    wait(10m)
    expect shows(tab, "Not counted: $10.00 for Mug. The server can't be reached")
    expect shows(tab, "Not counted: $13.00 for Mug. The server can't be reached")
    expect offers(buyer, mug) == [:no_interest]
  })
}

test "staff whose session had ended are told which answer was lost, once they sign in again" {
  play(() => {
    (buyer, ann) = (signed_in("buyer"), invited("ann"))
    mug = add_sample(buyer, "Mug")
    tab = ann.open_tab("/samples/{mug}")
    tab.set_network(:late_request(2s))
    tab.click("$10")
    _ = ann.post("/_calls/sign_out", "")
    wait(20s)
    sign_in_by_form(tab, "ann", "a-password")
    expect shows(tab, "Not counted: $10.00 for Mug.") and offers(buyer, mug).is_empty()
  })
}

test "staff are told if a reload lost an answer that was waiting its turn" {
  play(() => {
    (buyer, mug, tab) = at_the_till()
    tab.set_network(:late_request(2s))
    tab.click("$10")
    tab.click("No interest")
    tab.reload()
    wait(20s)
    expect shows(tab, "Your last change wasn't saved") and offers(buyer, mug) == [:up_to(10)]
  })
}

test "staff are told by name of each answer that a reload may have lost" {
  play(() => {
    (buyer, mug, tab) = at_the_till()
    tab.set_network(:late_request(2s))
    for offer in [Offer.up_to(10), :up_to(13), :no_interest] { enter(tab, offer) }
    tab.reload()
    wait(20s)
    expect offers(buyer, mug) == [:up_to(10)]
    expect shows(tab, "May not be counted: $13.00 for Mug. Look under Answers")
    expect shows(tab, "May not be counted: No interest for Mug. Look under Answers")

    // They're told once, or they might report those visitors a second time.
    tab.reload()
    expect not shows(tab, "counted")
  })
}

test "staff are told if the buyer deleted the sample just before their answer came" {
  play(() => {
    (buyer, mug, tab) = at_the_till()
    tab.set_network(:late_request(2s))
    tab.click("$10")
    delete_sample(buyer, mug)
    wait(8s)
    expect shows(tab, "Not counted: $10.00 for Mug. That sample isn't here.")
  })
}

test "staff are told if the buyer put the sample away just before their answer came" {
  play(() => {
    (buyer, mug, tab) = at_the_till()
    tab.set_network(:late_request(2s))
    tab.click("$10")
    buyer.send(Server.samples.set_on_counter(mug, false))
    wait(8s)
    expect tab.has_text(css("body"), "taken off the counter, so that answer wasn't saved.")
    expect offers(buyer, mug).is_empty() and not tab.is_visible("Record")
  })
}

test "staff are told which answer is still counted if Undo fails" {
  play(() => {
    (buyer, mug, tab) = at_the_till()
    tab.click("$10")
    tab.set_network(:offline)
    tab.click("Undo")
    wait(1m)
    tab.set_network(:ok)
    wait(10m)
    expect offers(buyer, mug) == [:up_to(10)]
    expect shows(tab, "Still counted: $10.00 for Mug.")
  })
}

test "staff are told why an answer is still counted if its sample is put away before Undo arrives" {
  play(() => {
    (buyer, mug, tab) = at_the_till()
    tab.click("$10")
    tab.set_network(:late_request(2s))
    tab.click("Undo")
    buyer.send(Server.samples.set_on_counter(mug, false))
    wait(8s)
    expect shows(
      tab,
      "Still counted: $10.00 for Mug. This sample is off the counter, so only the buyer can remove its answers.",
    )
    expect offers(buyer, mug) == [:up_to(10)]
  })
}

// ## A notice comes back until it has been read

test "an answer that fails while staff are signing out is named when they next sign in" {
  play(() => {
    (_, _, tab) = at_the_till()
    tab.set_network(:offline)
    tab.click("$10")
    tab.click("Sign out")
    wait(1m)
    tab.set_network(:ok)
    tab.visit("/")
    expect not shows(tab, "Mug")
    sign_in_by_form(tab, "ann", "a-password")
    expect shows(tab, "counted: $10.00 for Mug.")
  })
}

test "a notice that came just before the tab was closed is shown again" {
  play(() => {
    (buyer, ann) = (signed_in("buyer"), invited("ann"))
    mug = add_sample(buyer, "Mug")
    tab = ann.open_tab("/samples/{mug}")
    tab.set_network(:offline)
    tab.click("$10")
    expect becomes_true(1m, () => shows(tab, "Not counted"))
    tab.set_network(:ok)
    tab.close()
    expect shows(ann.open_tab("/"), "Not counted: $10.00 for Mug.")
  })
}

// Returns the answers that the page says weren't counted, such as "$5.00 for Mug".
fn named(tab: BrowserTab) -> List<Text> {
  tab.texts(css(".toast")).filter_map(notice => {
    rest = try notice.strip_prefix("Not counted: ")
    Text(rest.cut_text(". ").0)
  })
}

test "answers that are lost in a hidden tab are named on the next page, until they've been read" {
  play(() => {
    (buyer, ann) = (signed_in("buyer"), invited("ann"))
    mug = add_sample(buyer, "Mug")
    tab = ann.open_tab("/samples/{mug}")
    tab.set_network(:offline)
    for button in ["$5", "$8", "$10"] { tab.click(button) }
    tab.hide()
    wait(3m)
    tab.close()

    next = open_blank_tab("ann")
    next.set_network(:ok)
    next.visit("/")
    expect named(next).sorted() == ["$10.00 for Mug", "$5.00 for Mug", "$8.00 for Mug"]
    expect offers(buyer, mug).is_empty()

    wait(15s)
    next.reload()
    expect named(next).is_empty()
  })
}

const three_answers: List<Text> = ["$10.00 for Mug", "$15.00 for Mug", "No interest for Mug"]

// Returns Ann's tab, which has been asking her to sign in again for 25 seconds.
fn lose_three_with_the_session(mug: Str) -> BrowserTab {
  ann = invited("ann")
  tab = ann.open_tab("/samples/{mug}")
  tab.set_network(:late_request(2s))
  for button in ["$10", "$15", "No interest"] { tab.click(button) }
  _ = ann.post("/_calls/sign_out", "")
  wait(25s)
  expect tab.is_visible("Your session has ended.")
  tab
}

test "answers that are lost with the session are named, however staff come to sign in again" {
  play(() => {
    buyer = signed_in("buyer")
    mug = add_sample(buyer, "Mug")
    tab = lose_three_with_the_session(mug)
    if each(false, true) {
      tab.click("Start again")
    } else {
      tab.click("Forgot your password?")
      tab.visit("/")
    }

    sign_in_by_form(tab, "ann", "a-password")
    expect named(tab).sorted() == three_answers and offers(buyer, mug).is_empty()
  })
}

test "lost answers wait for whoever reported them, and a colleague who signs in isn't shown them" {
  play(() => {
    (mug, _) = (add_sample(signed_in("buyer"), "Mug"), invited("bo"))
    tab = lose_three_with_the_session(mug)
    sign_in_by_form(tab, "bo", "a-password")
    wait(15s)
    expect tab.is_visible("Sign out") and not tab.screen().contains("counted")

    tab.click("Sign out")
    sign_in_by_form(tab, "ann", "a-password")
    expect named(tab).sorted() == three_answers
  })
}

// Where the notice is for a while. The times are in threes, so that their sum is never close to 10.
type Sight = in_plain_view | in_a_hidden_tab | at_a_question | at_the_sign_in_dialog
type Spell { sight: Sight, threes: Threes }
type Threes = Int where 1 <= it <= 4
type Spells = List<Spell> where it.size <= 3

type Ending = reload | close_the_tab | dismiss_it | sign_out_slowly

fn spend(tab: BrowserTab, sight: Sight, time: Duration) {
  match sight {
    :in_plain_view => wait(time)
    :in_a_hidden_tab => {
      tab.hide()
      wait(time)
      tab.show()
    }
    :at_a_question => {
      tab.type("Another amount", "1250")
      tab.click("Record")
      wait(time)
      tab.click("Correct it")
      tab.type("Another amount", "")
    }
    :at_the_sign_in_dialog => {
      end_session(tab, "ann")
      wait(time)
      sign_in_by_form(tab, "ann", "a-password")
    }
  }
}

test "a notice of a lost answer comes back unless it was dismissed or in plain view for 10 seconds" (
  is_undo: Bool,
  spells: Spells,
  ending: Ending,
) {
  set_time_limit(3m)
  play(() => {
    (buyer, _) = (signed_in("buyer"), invited("ann"))
    mug = add_sample(buyer, "Mug")
    report_all(buyer, mug, [8, 10, 12])
    var tab = open_tab("/samples/{mug}")
    sign_in_by_form(tab, "ann", "a-password")

    if is_undo { tab.click("$5") }
    tab.set_network(:offline)
    tab.click(if is_undo { "Undo" } else { "$5" })
    notice =
      css(".toast", showing: "{if is_undo { "Still" } else { "Not" }} counted: $5.00 for Mug")
    tab.hide()
    wait(1m)
    tab.set_network(:ok)
    tab.show()

    var time_in_view = 0s
    for spell in spells {
      spend(tab, spell.sight, 3s * spell.threes)
      if spell.sight is :in_plain_view { time_in_view += 3s * spell.threes }
    }

    // On its own page it stays, however long it has been there.
    expect tab.count(notice) == 1
    match ending {
      :reload => tab.reload()
      :close_the_tab => {
        tab.close()
        tab = open_tab("/")
      }
      :dismiss_it => {
        tab.click(css(".toast [aria-label=Dismiss]"))
        tab.reload()
      }
      :sign_out_slowly => {
        // The page is blank while it waits for this answer.
        tab.set_network(:offline)
        tab.click("No interest")
        tab.click("Sign out")
        wait(1m)
        tab.set_network(:ok)
        tab.visit("/")
        sign_in_by_form(tab, "ann", "a-password")
      }
    }

    is_read = ending is :dismiss_it or time_in_view >= 10s
    expect tab.count(notice) == if is_read { 0 } else { 1 }
  })
}

fn is_on_screen(box: BoundingBox, height: Int) -> Bool {
  0.0 <= box.y and box.y + box.height <= F64(height)
}

test "of more notices than fit the window, the next page has just those that couldn't be read" {
  set_time_limit(3m)
  play(() => {
    mug = add_sample(signed_in("buyer"), "Mug")
    tab = invited("ann").open_tab("/samples/{mug}")
    tab.set_network(:offline)
    for price in 31..=44 {
      tab.type("Another amount", "{price}")
      tab.click("Record")
    }

    (width, height) = each((360, 740), (820, 700), (1_280, 800))
    tab.resize(width, height)
    wait(1m)

    // Stet's own notice, which says that the page is out of date, lies over any that it meets.
    (lost, boxes) = (named(tab), tab.bounding_boxes(css(".toast")))
    cover = tab.bounding_box(css("#notices"))
    var unread = List<Text>()
    for at, box in boxes {
      if box.overlaps(cover) or not is_on_screen(box, height) { unread.push(lost[at]) }
    }

    expect lost.size == 14 and 0 < unread.size < 14
    expect width == 360 or not boxes.any(box => box.overlaps(cover))
    tab.set_network(:ok)
    tab.reload()
    expect named(tab).sorted() == unread.sorted()
  })
}

test "dismissing one of two notices that read the same leaves the other for the next page" {
  play(() => {
    mug = add_sample(signed_in("buyer"), "Mug")
    tab = invited("ann").open_tab("/samples/{mug}")
    tab.set_network(:offline)
    for _ in 0..2 { tab.click("$10") }
    expect becomes_true(1m, () => named(tab).size == 2)
    tab.click(css(".toast:{each("first", "last")}-child [aria-label=Dismiss]"))
    tab.set_network(:ok)
    tab.reload()
    expect named(tab) == ["$10.00 for Mug"]
  })
}

test "an answer that was read of as in doubt is named again if a hidden tab learns that it's lost" {
  play(() => {
    (buyer, ann) = (signed_in("buyer"), invited("ann"))
    mug = add_sample(buyer, "Mug")
    hidden = ann.open_tab("/samples/{mug}")
    hidden.set_network(:late_request(2s))
    hidden.click("$10")
    hidden.hide()
    buyer.send(Server.samples.set_on_counter(mug, false))

    tab = ann.open_tab("/")
    expect tab.has_text(css(".toast"), "May not be counted: $10.00 for Mug.")
    wait(15s)
    hidden.close()
    tab.reload()
    expect named(tab) == ["$10.00 for Mug"]
  })
}
