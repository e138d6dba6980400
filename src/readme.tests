// Follows the example in README.md, so change the two together.
import test_tabs { css, open_tab, role }
import server/scenarios
import ./helpers { headline, sign_in_by_form }
import ./main { play }

with scenarios, test_tabs

test "the README's example finds a best price of $10.00" {
  play(() => {
    tab = open_tab("/")
    sign_in_by_form(tab, "buyer", "a-password")
    tab.click("Add a sample")
    tab.type("Name", "Mug")
    tab.type("Setup cost", "500")
    tab.type("Unit cost", "2")
    tab.type("Expected audience", "125")
    tab.click("Put on the counter")
    for answer in ["$10", "$12", "$15", "$30", "No interest"] { tab.click(answer) }

    tab.click(role(:tab, "Profit"))
    expect tab.is_visible("Best price") and headline(tab)[..3] == ["$10.00", "$300.00", "100"]
    expect tab.has_text(css(".alert"), "rests on just 4 visitors")
  })
}
