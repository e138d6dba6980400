// Scenes of the counter's cards, with their badges and their order.
import test_tabs { BrowserTab, css }
import server/scenarios { TestClient, anonymous, becomes_true }
import ../share/money { Price }
import ./answers
import ./helpers { add_sample, change_costs, id_of, invited, report_all, signed_in }
import ./main { play }
import ./people

with scenarios

fn times(count: Size, price: Price) -> List<Price> { List.filled(count, price) }

fn sent_to(user: TestClient) -> List<(Text, Bool)> {
  user.send(Server.cards.list()).map(card => (card.sample.product.name, card.needs_answers))
}

test "staff see the buyer's samples, newest first" with test_tabs {
  play(() => {
    (buyer, tab) = (signed_in("buyer"), invited("ann").open_tab("/"))
    expect tab.is_visible("Nothing is on the counter")
    _ = add_sample(buyer, "Mug")
    _ = add_sample(buyer, "Tote")
    tab.reload()
    expect tab.texts(css(".sample-card h3")) == ["Tote", "Mug"]
  })
}

test "each card on the counter sums up its own sample" with test_tabs {
  play(() => {
    buyer = signed_in("buyer")
    report_all(buyer, add_sample(buyer, "Mug"), [8, 12.50, 20], uninterested: 1)
    report_all(buyer, add_sample(buyer, "Tote"), [30], uninterested: 2)
    _ = add_sample(buyer, "Vase")
    tab = invited("ann").open_tab("/")
    expect tab.texts(css(".summary"))
      == ["No answers yet", "1 of 3 interested", "Half would pay $12.50"]
    expect tab.texts(css(".heading p"))
      == ["0 visitors asked", "3 visitors asked", "4 visitors asked"]

    // The tote's one step is a third of the way up, since the uninterested count too.
    expect tab.attribute(css(".sample-card:nth-child(2) polyline"), "points")
      == "0,66.67 75,66.67 75,100"
  })
}

test "cards that need answers come first, each group is newest first, and a stranger gets none" {
  play(() => {
    (buyer, ann) = (signed_in("buyer"), invited("ann"))
    expect sent_to(ann).is_empty()
    ids = ["A", "B", "C", "D", "E"].map(name => add_sample(buyer, name))
    report_all(ann, ids[0], times(29, 10))
    report_all(ann, ids[1], times(30, 10))
    buyer.send(Server.samples.set_on_counter(ids[2], false))
    report_all(ann, ids[4], [], uninterested: 30)

    expected: List<(Text, Bool)> = [
      ("D", true), ("A", true), ("E", false), ("C", false), ("B", false),
    ]
    expect sent_to(ann) == expected and sent_to(buyer) == expected
    expect anonymous().send(Server.cards.list()) fails e and e.kind is :signed_out
  })
}

// The cards' names in order, with a star for the badge, as in "Tote* Mug | Vase". Those after the
// bar are off the counter.
fn counter(tab: BrowserTab) -> Text {
  (on, off) = (starred(tab, "main > ul > li", "h3"), starred(tab, "section li", "h3"))
  on.join(" ") + if off.is_empty() { "" } else { " | {off.join(" ")}" }
}

// The same for Compare's rows, by name.
fn compared(buyer: TestClient) -> Text {
  starred(buyer.open_tab("/compare"), "tbody tr", ".row-link").sorted().join(" ")
}

fn starred(tab: BrowserTab, rows: Str, name: Str) -> List<Text> {
  badged = tab.texts(css("{rows}:has(.badge) {name}"))
  expect tab.texts(css("{rows} .badge")) == badged.map(_ => Text("Needs more answers"))
  tab.texts(css("{rows} {name}")).map(it => if badged.has(it) { "{it}*" } else { it })
}

// These tabs are never reloaded.
fn come_to_show(tabs: [BrowserTab], cards: Str) -> Bool {
  becomes_true(15s, () => tabs.all(tab => counter(tab) == cards))
}

const small_run = Costs { setup: 500, unit: 2, audience: 125 }

test "the badges and the order follow answers as they're reported, undone and removed"
    with test_tabs {
  set_time_limit(2m)
  play(() => {
    (buyer, ann) = (signed_in("buyer"), invited("ann"))
    tabs = [buyer.open_tab("/"), ann.open_tab("/")]
    mug = add_sample(buyer, "Mug", small_run)
    tote = add_sample(buyer, "Tote", small_run)
    vase = add_sample(buyer, "Vase", small_run)
    expect come_to_show(tabs, "Vase* Tote* Mug*") and compared(buyer) == "Mug Tote Vase"

    report_all(ann, vase, times(29, 10))
    expect becomes_true(15s, () => tabs.all(tab => tab.is_visible("29 visitors asked")))
    expect tabs.all(tab => counter(tab) == "Vase* Tote* Mug*")
    till = ann.open_tab("/samples/{vase}")
    till.click("$10")
    expect come_to_show(tabs, "Tote* Mug* Vase")
    till.click("Undo")
    expect come_to_show(tabs, "Vase* Tote* Mug*")
    report_all(ann, vase, [10])
    expect come_to_show(tabs, "Tote* Mug* Vase")

    report_all(ann, tote, [], uninterested: 29)
    expect becomes_true(15s, () => tabs.all(tab => tab.is_visible("29 visitors asked")))
    expect tabs.all(tab => counter(tab) == "Tote* Mug* Vase")
    report_all(ann, tote, [], uninterested: 1)
    expect come_to_show(tabs, "Mug* Vase Tote") and compared(buyer) == "Mug Tote Vase"

    report_all(ann, mug, times(20, 10) + times(5, 30), uninterested: 4)
    no_interest = ann.send(Server.answers.report(mug, :no_interest))
    expect come_to_show(tabs, "Vase Tote Mug")
    buyer.send(Server.answers.remove(mug, no_interest))
    expect come_to_show(tabs, "Mug* Vase Tote") and compared(buyer) == "Mug* Tote Vase"

    buyer.send(Server.samples.set_on_counter(mug, false))
    expect come_to_show(tabs, "Vase Tote | Mug") and compared(buyer) == "Mug* Tote Vase"
    buyer.send(Server.samples.set_on_counter(mug, true))
    expect come_to_show(tabs, "Mug* Vase Tote")
  })
}

test "from 30 visitors on, the buyer's badge is Compare's, and staff's ignores the costs"
    with test_tabs {
  (prices, for_staff, at_2, at_8) = each(
    // At a unit cost of $8, the best price moves up to $30.
    (times(26, 10) + times(4, 30), "Mug", "Mug", "Mug*"),
    (times(25, 10) + times(5, 30), "Mug", "Mug", "Mug"),

    // At $8, no price is named.
    (times(4, 5), "Mug*", "Mug*", "Mug"),
    (times(5, 5), "Mug", "Mug", "Mug"),

    // One answer outweighs the rest at any cost.
    (times(29, 3) + times(1, 100), "Mug*", "Mug*", "Mug*"),
  )

  play(() => {
    (buyer, ann) = (signed_in("buyer"), invited("ann"))
    mug = add_sample(buyer, "Mug", small_run)
    report_all(ann, mug, prices, uninterested: 30 - prices.size)
    tab = buyer.open_tab("/")
    expect counter(tab) == at_2 and compared(buyer) == at_2
    expect counter(ann.open_tab("/")) == for_staff

    change_costs(buyer, mug, Costs { ..small_run, unit: 8 })
    expect come_to_show([tab], at_8) and compared(buyer) == at_8
    expect counter(ann.open_tab("/")) == for_staff
  })
}

test "a buyer who is made staff gets staff's badges, even on a screen that's open" with test_tabs {
  play(() => {
    (buyer, deputy) = (signed_in("buyer"), invited("di", :buyer))
    mug = add_sample(buyer, "Mug", Costs { ..small_run, unit: 8 })
    _ = add_sample(buyer, "Tote")
    report_all(buyer, mug, times(26, 10) + times(4, 30))
    tab = deputy.open_tab("/")
    expect counter(tab) == "Tote* Mug*"
    _ = buyer.send(Server.people.set_role(id_of(buyer, "di"), :staff))
    expect becomes_true(1m, () => counter(tab) == "Tote* Mug")
  })
}
