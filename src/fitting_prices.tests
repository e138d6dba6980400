// Scenes of whether prices can be read whole. These need a real browser's layout.
import calls { Edit }
import test_tabs { BoundingBox, BrowserTab, css, role }
import server/scenarios { TestClient }
import ../share/costs { Costs }
import ../share/money { Currency, Money, Price }
import ./helpers {
  add_largest_loss, add_sample, add_tote, are_apart_within, headline, offers, open_on_device,
  profit_tab, quoted_tote, report_all, signed_in,
}
import ./main { play }
import ./shop

with scenarios, test_tabs

fn buyer_with(currency: Currency) -> TestClient {
  buyer = signed_in("buyer")
  _ = buyer.send(Server.shop.set_currency(Edit.of(Currency.usd, currency)))
  buyer
}

fn expect_pad_fits(tab: BrowserTab) {
  buttons = css(".quick-prices button")
  expect tab.count(buttons) == 8 and not tab.overflows_horizontally(buttons)
  expect are_apart_within(tab.bounding_boxes(buttons), tab.bounding_box(css(".pad")))
  expect not tab.overflows_horizontally(css("html, .stats > div"))
}

const everyday_prices: List<Price> = [9.90, 10, 12.50, 14.90, 15, 19.90, 20, 24.90]

test "eight prices in francs fit the pad, and a tap records the one that it shows" {
  play(() => {
    buyer = buyer_with(:chf)
    mug = add_sample(buyer, "Mug")
    report_all(buyer, mug, everyday_prices)
    tab = buyer.open_tab("/samples/{mug}")
    (width, height) = each((360, 740), (1_280, 800))
    tab.resize(width, height)
    expect_pad_fits(tab)
    tab.click("CHF\u{a0}24.90")
    expect offers(buyer, mug).size == 9 and offers(buyer, mug)[0] == :up_to(24.90)
  })
}

test "dollars in a British browser fit the pad, as do the highest prices in francs" {
  play(() => {
    (currency, language, prices, last) = each(
      (Currency.usd, "en-GB", everyday_prices, "US$24.90"),
      (
        Currency.chf,
        "en-US",
        List.filled_by(8, i => Price(Money.units(9_999_992 + i))),
        "CHF 99,999.99",
      ),
    )

    buyer = buyer_with(currency)
    mug = add_sample(buyer, "Mug")
    report_all(buyer, mug, prices)
    tab = open_on_device(buyer, "/samples/{mug}", language: language)
    expect tab.texts(css(".quick-prices button")).last() == last
    for (width, height) in [(360, 740), (1_280, 800)] {
      tab.resize(width, height)
      expect_pad_fits(tab)
    }
  })
}

// Labels are apart if there's a little room between them.
fn expect_chart_fits(tab: BrowserTab, card: Str) {
  labels = tab.bounding_boxes(css("{card} :is(.x-tick, .y-tick span, .everyone span, .best)"))
  widened = labels.map(box => BoundingBox { ..box, x: box.x - 1.0, width: box.width + 2.0 })
  expect are_apart_within(widened, tab.bounding_box(css(card)))
  expect tab.texts(css("{card} .x-tick")).size >= 2
}

fn expect_charts_fit(tab: BrowserTab) {
  expect_chart_fits(tab, ".chart:not(.profit-card)")
  if tab.count(css(".profit-card")) > 0 { expect_chart_fits(tab, ".profit-card") }
  expect not tab.overflows_horizontally(css("html"))
}

test "on a phone, no label of a chart in francs touches another" {
  play(() => {
    buyer = buyer_with(:chf)
    vase = add_sample(buyer, "Vase", Costs { setup: 2_500, unit: 18, audience: 4_000 })
    report_all(buyer, vase, [40, 60, 80, 100], uninterested: 1)
    tab = buyer.open_tab("/samples/{vase}")
    tab.resize(each(360, 390), 740)
    expect_charts_fit(tab)
    tab.click(role(:tab, "Profit"))
    expect tab.count(css(".plot")) == 2 and headline(tab)[0..2] == ["CHF 60.00", "CHF 98,300.00"]
    expect_charts_fit(tab)

    // With room for them, no price is left out.
    tab.resize(1_280, 800)
    expect tab.texts(css(".profit-card .x-tick")).size == 7
  })
}

// A browser's region decides how a currency and a number are written.
table Region | language: Str {
  america    | "en-US"
  britain    | "en-GB"
  germany    | "de-DE"
  quebec     | "fr-CA"
  swiss      | "en-CH"
  sweden     | "en-SE"
}

// A price with up to this many digits, counting its cents.
data Answer { digits: Digits, below_nines: BelowNines }

type Digits = Int where 1 <= it <= 7
type BelowNines = Int where 0 <= it <= 9_999_999
type Answers = List<Answer> where 1 <= it.size <= 8
type Zeros = Int where 0 <= it <= 8
type Width = Int where 360 <= it <= 1_400

fn Answer.price(self) -> Price {
  Money.units(1 + (9_999_998 - @below_nines).floor_mod(10.pow(@digits)))
}

test "any prices can be read whole, in any currency and at any width" (
  currency: Currency,
  region: Region,
  has_touch: Bool,
  answers: Answers,
  setup: Answer,
  audience_zeros: Zeros,
  any_width: Width,
) {
  set_time_limit(2m)
  play(() => {
    buyer = buyer_with(currency)
    costs = Costs { setup: setup.price() * 100, unit: 0.01, audience: 10.pow(audience_zeros) }
    mug = add_sample(buyer, "Mug", costs)
    report_all(buyer, mug, answers.map(answer => answer.price()))
    tab = open_on_device(buyer, "/samples/{mug}", language: region.language, has_touch: has_touch)

    // The pad and the charts are narrowest on a phone, and where they're first side by side.
    widths = [360, 860, any_width]
    for width in widths {
      tab.resize(width, 740)
      expect_pad_fits(tab)
      expect_charts_fit(tab)
    }

    tab.click(role(:tab, "Profit"))
    for width in widths {
      tab.resize(width, 740)
      expect tab.count(css(".plot")) == 2
      expect_charts_fit(tab)
    }
  })
}

test "the least and the most that the limits allow fit the pad and the charts of a phone" {
  set_time_limit(2m)
  play(() => {
    buyer = buyer_with(:chf)
    costs = each(
      Costs { setup: 10, unit: 0.01, audience: 100_000_000 },
      Costs { setup: 10_000_000, unit: 0, audience: 1 },
    )

    mug = add_sample(buyer, "Mug", costs)
    price: Price = each(0.01, 1_000, 100_000)
    report_all(buyer, mug, [price])
    tab = open_on_device(buyer, "/samples/{mug}", language: "en-US", has_touch: true)
    tab.resize(360, 740)
    expect_pad_fits(tab)
    expect_charts_fit(tab)
    tab.click(role(:tab, "Profit"))
    expect tab.count(css(".plot")) == 2
    expect_charts_fit(tab)
  })
}

test "every figure of Price by price can be read without scrolling sideways" {
  set_time_limit(2m)
  play(() => {
    buyer = signed_in("buyer")
    (id, rows) = if each(true, false) {
      (
        add_tote(buyer, quoted_tote),
        "Best $9.00 | 3 of 4 | 300 | 500 at $2.20 | $1,500.00 | $16.00 | 1 of 4 | 100 | 100 at $6.00 | $900.00",
      )
    } else {
      (
        add_largest_loss(buyer),
        "$100,000.00 | 1 of 1 | 1 | 100,000,000 at $100,000.00 | -$10,000,009,900,000.00",
      )
    }

    tab = profit_tab(buyer, id)
    tab.resize(360, 740)
    expect not tab.overflows_horizontally(css("html"))
    for width in [360, 414, 600, 820, 1_280] {
      tab.resize(width, 740)
      expect tab.texts(css("td")).join(" | ") == rows
      expect not tab.overflows_horizontally(css("main"))
      card = tab.bounding_box(css(".card:has(table)"))
      for figure in tab.bounding_boxes(css("td, td > span")) {
        expect card.x <= figure.x and figure.x + figure.width <= card.x + card.width
      }
    }
  })
}
