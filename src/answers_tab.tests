// Scenes of a sample's Answers tab.
import test_tabs { css, role }
import server/scenarios { wait }
import ./helpers { at_the_till, report_all }
import ./main { play }

with scenarios, test_tabs

test "the answers are listed newest first, and staff can remove just their own" {
  play(() => {
    (buyer, mug, tab) = at_the_till()
    tab.click("$10")
    report_all(buyer, mug, [25], uninterested: 1)
    tab.click(role(:tab, "Answers"))
    expect tab.texts(css(".offer")) == ["No interest", "$25.00", "$10.00"]
    expect tab.count(css("tbody button")) == 1

    tab.click("Remove $10.00 from ann")
    tab.click("Remove it")
    expect tab.texts(css(".offer")) == ["No interest", "$25.00"]
  })
}

test "searching the answers finds one by the words that its row shows" {
  play(() => {
    (buyer, mug, tab) = at_the_till()
    report_all(buyer, mug, [8, 12.50], uninterested: 1)
    tab.click(role(:tab, "Answers"))
    shown = each("No interest", "$12.50")
    tab.type("Search", shown)
    wait(1s)
    expect tab.texts(css(".offer")) == [shown]
  })
}
