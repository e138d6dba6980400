// Scenes of the box in which the buyer tries a price.
import test_tabs { BrowserTab, css, open_blank_tab, role }
import server/scenarios { becomes_true }
import ../share/money { Money }
import ./helpers { add_mug, delete_sample, headline, profit_tab, sign_in_by_form, signed_in }
import ./main { play }

with scenarios, test_tabs

const box = "Try a price"
const not_a_price = "That isn't a price. Enter just a number from 0.01 to 100,000, with up to two decimals, such as 12.50."

fn mug_tab() -> BrowserTab {
  buyer = signed_in("buyer")
  profit_tab(buyer, add_mug(buyer))
}

fn messages(tab: BrowserTab) -> List<Text> { tab.texts(css("aside .field-error")) }

// The price and the profit in the sums, and then what each chart reads.
fn answer(tab: BrowserTab) -> List<Text> {
  sums = tab.texts(css(".sums dd"))
  totals: List<Text> = if sums.is_empty() { [] } else { [sums[5], sums[11]] }
  totals + tab.texts(css("figcaption strong"))
}

const at_10: List<Text> = ["$10.00", "$300.00", "$10.00", "$300.00", "$10.00", "4 of 5"]
const at_15: List<Text> = ["$15.00", "-$175.00", "$15.00", "$175.00", "$15.00", "1 of 5"]

test "the buyer tries a price between two answers, and sees the sums" {
  play(() => {
    buyer = signed_in("buyer")
    tab = profit_tab(buyer, add_mug(buyer))
    tab.type("Try a price", "15")
    expect tab.texts(css(".sums dd")) == [
      "1 of 5", "125", "about 25", "25 at $2.00", "0", "$15.00", "$2.00", "$13.00", "$325.00",
      "$0.00", "$500.00", "-$175.00",
    ]
    expect tab.texts(css(".demand-reading")) == ["At $15.00, 1 of 5 would buy (20%)"]
    expect tab.texts(css(".profit-reading")) == ["At $15.00, it loses $175.00"]
  })
}

test "what isn't a price gets a message under Try a price, and no sums" {
  play(() => {
    tab = mug_tab()
    tab.type(box, each("$15", "12,50", "0", "15.005", "abc"))
    expect answer(tab).is_empty() and tab.count(css(".dot, .rule")) == 0
    expect messages(tab) == [not_a_price] and tab.attribute(box, "aria-invalid") == "true"
    expect headline(tab)[0] == "$10.00"

    tab.type(box, "15")
    expect messages(tab).is_empty() and answer(tab) == at_15
    tab.type(box, "")
    expect messages(tab).is_empty() and answer(tab) == at_10
  })
}

test "a German browser may write a price with a comma" {
  play(() => {
    (mug, tab) = (add_mug(signed_in("buyer")), open_blank_tab())
    tab.set_language("de")
    tab.visit("/samples/{mug}?tab=profit")
    sign_in_by_form(tab, "buyer", "a-password")
    tab.type(box, each("12,50", "12.50"))
    expect messages(tab).is_empty() and answer(tab)[0] == "$12.50"
  })
}

test "on a phone, Try a price stays put when its sums give way to a message" {
  play(() => {
    tab = mug_tab()
    tab.resize(360, 740)
    tab.scroll_by("Edit the costs", 0.0, 2_000.0)
    before = tab.bounding_box(box)
    tab.type(box, "0")
    expect messages(tab) == [not_a_price] and tab.bounding_box(box) == before
  })
}

test "a price that was only tried gets no notice when the buyer switches tabs" {
  play(() => {
    buyer = signed_in("buyer")
    tab = profit_tab(buyer, add_mug(buyer))
    tab.type("Try a price", "45")
    tab.click(role(:tab, each("Answers", "Demand")))
    expect not tab.is_visible("Dismiss")
  })
}

test "a tried price gets no notice when new data takes its box away" {
  play(() => {
    buyer = signed_in("buyer")
    mug = add_mug(buyer)
    tab = profit_tab(buyer, mug)
    tab.type("Try a price", each("45", "abc"))
    delete_sample(buyer, mug)
    expect becomes_true(15s, () => tab.is_visible("Back to the counter"))
    expect not tab.is_visible("Dismiss")
  })
}

// The mug's highest answer is $30.
type Cents = Int where 1 <= it <= 3_500
type Flaw = symbol | comma | third_decimal | negative | too_high | word

type Step =
  | type_price(Cents)
  | type_flawed(Cents, Flaw)
  | empty_the_box
  | leave_the_box
  | point_at_chart(is_clicked: Bool)
  | press_right

type Steps = List<Step> where 1 <= it.size <= 6
type Held = nothing | price(Money) | flawed(Text)

fn flawed_text(price: Money, flaw: Flaw) -> Text {
  match flaw {
    :symbol => "${price}"
    :comma => "{price}".replace(".", ",")
    :third_decimal => "{price}5"
    :negative => "-{price}"
    :too_high => "{price + 100_000}"
    :word => "about {price}"
  }
}

fn answer_at(price: Money) -> List<Text> {
  buyers = if price <= 10 { 4 } else if price <= 30 { 1 } else { 0 }
  earned = (price - 2) * (25 * buyers) - 500
  (at, sign) = ("${price}", if earned < 0 { "-" } else { "" })
  [at, "{sign}${earned.abs()}", at, "${earned.abs()}", at, "{buyers} of 5"]
}

test "whatever the buyer does, Try a price answers for the price that's typed or pointed at" (
  steps: Steps,
) {
  set_time_limit(3m)
  play(() => {
    (tab, chart) = (mug_tab(), css(".profit-card .plot"))
    var held = Held.nothing
    for step in steps {
      match step {
        :type_price(cents) => {
          tab.type(box, "{Money.units(cents)}")
          held = :price(Money.units(cents))
        }
        :type_flawed(cents, flaw) => {
          tab.type(box, flawed_text(Money.units(cents), flaw))
          held = :flawed(flawed_text(Money.units(cents), flaw))
        }
        :empty_the_box => {
          tab.type(box, "")
          held = :nothing
        }
        :leave_the_box => tab.click(css("h1"))
        :point_at_chart(is_clicked) => {
          tab.point_at(chart, tab.bounding_box(chart).width * 0.7, 20.0)
          expect answer(tab) == answer_at(30)
          if is_clicked {
            tab.pointer_down()
            tab.pointer_up()
            held = :price(30)
          }

          tab.hover(css("h1"))
        }
        :press_right => {
          tab.press_in(chart, "right")
          held = match held {
            :flawed(_) => :price(10)
            :nothing => :price(30)
            :price(price) => :price(if price < 10 { 10 } else { max(price, 30) })
          }
        }
      }

      shown = (tab.value(box), messages(tab), answer(tab))
      expect shown == match held {
        :nothing => ("", [], answer_at(10))
        :price(price) => ("{price}", [], answer_at(price))
        :flawed(text) => (text, [not_a_price], [])
      }
    }
  })
}
