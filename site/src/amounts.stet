// How amounts are written and typed.
import locale
import ../../share/money { Currency, Money }

pub fn money(amount: Money, currency: Currency) -> Text { locale.money(amount, currency.code) }

// A field for an amount, with the currency's symbol in it.
pub view MoneyField(label: Str, currency: Currency, hint: Str = "", ...input) {
  <div>
    <label>
      {label}
      <span class="input">
        <span aria-hidden="true">{currency.symbol}</span>
        <input aria-label={label} inputmode="decimal" autocomplete="off" .../>
      </span>
      if not hint.is_empty() { <small>{hint}</small> }
    </label>
  </div>
}
