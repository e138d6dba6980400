// How amounts are written and typed.
import locale
import ../../share/demand { Offer }
import ../../share/money { Currency, Money, Price }
import ../../share/profit { ShownOrder }

pub fn full(amount: Money, currency: Currency) -> Text { locale.money(amount, currency.code) }

// Leaves out the cents of a whole amount.
pub fn short(amount: Money, currency: Currency) -> Text {
  locale.money(amount, currency.code, decimals: if amount.units % 100 == 0 { 0 } else { 2 })
}

pub fn price_or_dash(price: Price?, currency: Currency) -> Text {
  if price is some(amount) { full(amount, currency) } else { "–" }
}

// The class that colors a profit.
pub fn tone(profit: Money) -> Literal {
  if profit < 0 { "loss" } else { "gain" }
}

pub fn percent(part: Int, whole: Int) -> Text {
  "{locale.number(100.0 * F64(part) / F64(whole), max_decimals: 1)}%"
}

pub fn offer_text(offer: Offer, currency: Currency) -> Text {
  if offer is :up_to(most) { full(most, currency) } else { "No interest" }
}

pub fn order_text(order: ShownOrder, currency: Currency) -> Text {
  "{order.quantity.with_commas()} at {full(order.unit, currency)}"
}

// A field for an amount, with the currency's symbol in it.
pub view MoneyField(label: Str, currency: Currency, hint: Str = "", ...input) {
  <div>
    <label>
      {label}
      <span class="input">
        <span aria-hidden="true">{currency.symbol}</span>
        <input aria-label={label} inputmode="decimal" autocomplete="off" .../>
      </span>
      if not hint.is_empty() { <small>{hint}</small> }
    </label>
  </div>
}
