// Where staff report an answer. They may have a queue, so most answers take one tap.
import widgets/dialog
import widgets/toasts
import ../../share/demand { Offer }
import ../../share/money { Price }
import ../../src/answers
import ../../src/samples { Sample }
import ./amounts { MoneyField, offer_text }
import ./double_taps { Tap, is_double }
import ./reporting
import ./usual_prices

data Recorded { id: Text, offer: Offer }

pub view AnswerPad(sample: Sample) {
  // This is a var so that a colleague's answer can't move a button from under someone's finger.
  var quick_prices = usual_prices.quick_prices(sample.demand)
  var last_tap: Tap? = none
  var visitors = 0

  // Undo takes back the last answer that was entered, so this is none until that one is saved.
  var latest: Recorded? = none
  live unsaved = Server.answers.report.pending
    .filter(call => call.args.sample_id == sample.id)
    .map(call => offer_text(call.args.offer, sample.currency))

  fn tap(offer: Offer, event: PointerEvent) {
    if is_double(@last_tap, offer, event) {
      toasts.show("A double tap counts once. For another visitor, tap again.", kind: :warning)
    } else {
      @last_tap = Tap { offer, time_stamp: event.time_stamp }
      report(offer)
    }
  }

  fn report(offer: Offer) {
    @visitors += 1
    @latest = none
    send(offer, @visitors)
  }

  // Only with `queue` does the page pass on every press as a new one, and never drop it or take it
  // for another try. Each visitor has a queue of their own, since an answer that waited in one
  // would be lost without warning at a reload. The page still saves them in order.
  action send(offer: Offer, visitor: Int) {
    queue if running for visitor

    id = await reporting.report(sample, offer) else return
    if visitor == @visitors { @latest = Recorded { id, offer } }
  }

  // If an action waited for Undo, leaving the page would warn that the answer may not be saved.
  task offer_undo {
    restart on @latest

    answer = @latest else return
    recorded = "Recorded: {offer_text(answer.offer, sample.currency)}"
    if await toasts.show_with_button(recorded, "Undo", kind: :success) {
      undo(answer.id, answer.offer)
    }
  }

  action undo(id: Text, offer: Offer) {
    queue if running for id

    await reporting.take_back(sample, id, offer)
  }

  // Returns false if the person would rather correct the price.
  fn report_typed(price: Price) -> Bool {
    if usual_prices.is_surprising(sample.demand, price) {
      is_meant = await dialog.confirm(
        "Did they say {amounts.full(price, sample.currency)}?",
        detail: "That's over three times the highest answer so far.",
        accept: "Yes, record it",
        decline: "Correct it",
      )
      if not is_meant { return false }
    }

    report(:up_to(price))
    true
  }

  <div class="card stack pad">
    <hgroup>
      <p class="muted">"Ask the visitor"</p>
      <h2>"“What's the most you would pay for this?”"</h2>
    </hgroup>
    <div class="quick-prices" role="group" aria-label="Common answers">
      for price in @quick_prices key price.units {
        <button on.click={tap(:up_to(price), event)}>
          {amounts.short(price, sample.currency)}
        </button>
      }
    </div>
    <form on.submit={if await report_typed(form) { form.reset() }}>
      <MoneyField label="Another amount" name="price" currency={sample.currency} required/>
      <button class="primary">"Record"</button>
    </form>
    <button class="no-interest" on.click={tap(:no_interest, event)}>"No interest"</button>
    <p class="saving" role="status">
      if not @unsaved.is_empty() { "Saving: {@unsaved.join(", ")}" }
    </p>
    <small class="muted">
      "If they wouldn't pay anything, press No interest. Leaving them out makes demand look higher than it is."
    </small>
  </div>
}
