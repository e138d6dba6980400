// The shop has one currency, which the buyer chooses before any answer is saved.
import calls { Edit }
import test_tabs { css, role }
import server/scenarios { wait }
import ../share/money { Currency }
import ./helpers { add_sample, invited, report_all, signed_in }
import ./main { play }
import ./shop

with scenarios, test_tabs

test "the buyer chooses the currency, until a visitor has answered" {
  play(() => {
    buyer = signed_in("buyer")
    tab = buyer.open_tab("/account")
    tab.type("Currency", "gbp")
    tab.click("Save currency")
    expect buyer.send(Server.shop.currency()) is :gbp

    report_all(buyer, add_sample(buyer, "Mug"), [9])
    tab.type("Currency", "eur")
    tab.click("Save currency")
    expect tab.is_visible("Visitors have answered in GBP, so the currency can't change now.")
    expect invited("ann").open_tab("/").is_visible("Half would pay £9")
  })
}

test "an answer that's on its way when the currency changes keeps its number" {
  play(() => {
    buyer = signed_in("buyer")
    mug = add_sample(buyer, "Mug")
    tab = invited("ann").open_tab("/samples/{mug}")
    tab.set_network(:late_request(2s))
    tab.click("$10")
    _ = buyer.send(Server.shop.set_currency(Edit.of(Currency.usd, Currency.gbp)))
    wait(8s)
    tab.set_network(:ok)
    tab.click(role(:tab, "Answers"))
    expect tab.texts(css(".offer")) == ["£10.00"]
  })
}

test "staff can't change the currency" {
  play(() => {
    ann = invited("ann")
    expect not ann.open_tab("/account").is_visible("Save currency")
    expect ann.send(Server.shop.set_currency(Edit.of(Currency.usd, Currency.eur))) fails e
      and e.kind is :forbidden
  })
}

// The access test can't try these, since its shop already has answers.
test "each currency can be chosen, and only by the buyer" {
  play(() => {
    (buyer, ann) = (signed_in("buyer"), invited("ann"))
    currency = each(Currency.all)
    choosing = Server.shop.set_currency(Edit.of(Currency.usd, currency))
    expect ann.send(choosing) fails e and e.kind is :forbidden
    expect buyer.send(choosing) == currency and ann.send(Server.shop.currency()) == currency
  })
}
