// How amounts are written and typed.
import locale
import ../../share/demand { Offer }
import ../../share/money { Currency, Money }

pub fn full(amount: Money, currency: Currency) -> Text { locale.money(amount, currency.code) }

// Leaves out the cents of a whole amount.
pub fn short(amount: Money, currency: Currency) -> Text {
  locale.money(amount, currency.code, decimals: if amount.units % 100 == 0 { 0 } else { 2 })
}

pub fn offer_text(offer: Offer, currency: Currency) -> Text {
  if offer is :up_to(most) { full(most, currency) } else { "No interest" }
}

// A field for an amount, with the currency's symbol in it.
pub view MoneyField(label: Str, currency: Currency, hint: Str = "", ...input) {
  <div>
    <label>
      {label}
      <span class="input">
        <span aria-hidden="true">{currency.symbol}</span>
        <input aria-label={label} inputmode="decimal" autocomplete="off" .../>
      </span>
      if not hint.is_empty() { <small>{hint}</small> }
    </label>
  </div>
}
