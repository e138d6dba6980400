// Where staff report an answer. They may have a queue, so most answers take one tap.
import calls { CallError }
import widgets/dialog
import widgets/toasts
import ../../share/demand { Offer }
import ../../share/money { Price }
import ../../src/answers
import ../../src/samples { Sample }
import ./amounts { MoneyField, offer_text }
import ./usual_prices

data Recorded { id: Text, offer: Offer }

// Several answers may be on their way, and staff may have moved on, so this says which one it was.
fn failure_text(sample: Sample, offer: Offer, error: CallError) -> Text {
  answer = "{offer_text(offer, sample.currency)} for {sample.product.name}"
  if error.kind is :uncertain | :failed {
    "May not be counted: {answer}. Look under Answers before you report it again."
  } else {
    "Not counted: {answer}. {error.message}"
  }
}

pub view AnswerPad(sample: Sample) {
  // This is a var so that a colleague's answer can't move a button from under someone's finger.
  var quick_prices = usual_prices.quick_prices(sample.demand)
  var latest: Recorded? = none

  // A button that awaited this would drop the next visitor's answer while it waited.
  action report(offer: Offer) {
    overlap if running

    id = await Server.answers.report(sample.id, offer, Random.below(1 << 50)) catch error {
      toasts.show(failure_text(sample, offer, error), kind: :error, duration: 0s)
      return
    }
    @latest = Recorded { id, offer }
  }

  // If an action waited for Undo, leaving the page would warn that the answer may not be saved.
  task offer_undo {
    restart on @latest

    answer = @latest else return
    notice = "Recorded: {offer_text(answer.offer, sample.currency)}"
    if await toasts.show_with_button(notice, "Undo", kind: :success) {
      Server.answers.remove(sample.id, answer.id)
    }
  }

  // Returns false if the person would rather correct the price.
  fn report_typed(price: Price) -> Bool {
    if usual_prices.is_surprising(sample.demand, price) {
      is_meant = await dialog.confirm(
        "Did they say {amounts.full(price, sample.currency)}?",
        detail: "That's over three times the highest answer so far.",
        accept: "Yes, record it",
        decline: "Correct it",
      )
      if not is_meant { return false }
    }

    report(:up_to(price))
    true
  }

  <div class="card stack pad">
    <hgroup>
      <p class="muted">"Ask the visitor"</p>
      <h2>"“What's the most you would pay for this?”"</h2>
    </hgroup>
    <div class="quick-prices" role="group" aria-label="Common answers">
      for price in @quick_prices key price.units {
        <button on.click={report(:up_to(price))}>
          {amounts.short(price, sample.currency)}
        </button>
      }
    </div>
    <form on.submit={if await report_typed(form) { form.reset() }}>
      <MoneyField label="Another amount" name="price" currency={sample.currency} required/>
      <button class="primary">"Record"</button>
    </form>
    <button class="no-interest" on.click={report(:no_interest)}>"No interest"</button>
    <small class="muted">
      "If they wouldn't pay anything, press No interest. Leaving them out makes demand look higher than it is."
    </small>
  </div>
}
