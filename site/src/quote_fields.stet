// The fields for a supplier's quote, which is a minimum order and some price breaks.
import calls
import editing { Draft }
import icons { Icon }
import ../../share/costs { Costs, PriceBreak, max_breaks }
import ../../share/money { Currency }
import ./amounts { MoneyField }
import ./layout { Field }

pub view QuoteFields(edit costs: Draft<Costs>, currency: Currency) {
  <div class="card stack">
    <div class="row">
      <h2>"The supplier's quote"</h2>
      <span class="badge primary end"><Icon name={icons.lock}/>"Buyer only"</span>
    </div>
    <Field
      label="Minimum order (optional)"
      inputmode="numeric"
      autocomplete="off"
      value={edit @costs.minimum}
    />
    <p class="muted">
      "An order that reaches a price break pays that break's cost on every item. Give up to five, smallest first."
    </p>
    for at, _ in @costs.breaks key at {
      <BreakFields
        number={at + 1}
        row={edit @costs.breaks[at]}
        currency={currency}
        on.remove={_ = @costs.breaks.remove(at)}
      />
    }
    if @costs.breaks.size < max_breaks {
      <div class="row">
        <button type="button" on.click={_ = @costs.breaks.add()}>
          <Icon name={icons.plus}/>"Add a price break"
        </button>
      </div>
    }
  </div>
}

view BreakFields(number: Int, edit row: Draft<PriceBreak>, currency: Currency, on.remove) {
  <div class="price-break">
    <Field
      label="Break {number} quantity"
      inputmode="numeric"
      autocomplete="off"
      value={edit @row.quantity}
    />
    <MoneyField label="Break {number} cost" currency={currency} value={edit @row.unit}/>

    // The next break moves up into this one's place, where a double click would remove it too.
    <button
      type="button"
      class="ghost icon"
      aria-label="Remove break {number}"
      on.click={if event.click_count <= 1 { on.remove() }}
    >
      <Icon name={icons.x}/>
    </button>
  </div>
}

fn is_blank(row: Draft<PriceBreak>) -> Bool {
  row.quantity.text().is_blank() and row.unit.text().is_blank()
}

// Stops a form at the first break that's wrong. `Costs` refuses the same breaks, but can't say
// which one it is. Call this before `drop_blank_breaks`, so that a refusal leaves every row in its
// place.
pub fn refuse_wrong_breaks(costs: Draft<Costs>, currency: Currency) {
  // If the minimum or the unit cost can't be read, the form says so at that field.
  var quantity_before = costs.minimum.value(), unit_before = costs.unit.value()
  var quantity_name: Text = "the minimum order", unit_name: Text = "the unit cost"
  for at, row in costs.breaks {
    if is_blank(row) { continue }
    name = "Break {at + 1}"
    quantity = row.quantity.value()
      else fail calls.invalid("{name} needs a quantity, as a whole number from 1 to 100,000,000.")
    if quantity_before is some(before) and quantity <= before {
      fail calls.invalid(
        "{name} needs a larger quantity than {quantity_name} of {before.with_commas()}."
      )
    }

    unit = row.unit.value()
      else fail calls.invalid("{name} needs a cost from 0 to 100,000, with up to two decimals.")
    if unit_before is some(before) and unit >= before {
      fail calls.invalid(
        "{name} needs a lower cost than {unit_name} of {amounts.full(before, currency)}."
      )
    }

    (quantity_before, unit_before) = (quantity, unit)
    (quantity_name, unit_name) = ("break {at + 1}'s quantity", "break {at + 1}'s cost")
  }
}

pub fn drop_blank_breaks(edit costs: Draft<Costs>) { costs.breaks.retain(row => not is_blank(row)) }
