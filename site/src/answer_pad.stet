// Where staff report an answer. They may have a queue, so most answers take one tap.
import calls { CallError }
import widgets/dialog
import widgets/toasts
import ../../share/demand { Offer }
import ../../share/money { Price }
import ../../src/answers
import ../../src/samples { Sample }
import ./amounts { MoneyField, offer_text }
import ./lasting_notices
import ./usual_prices

data Recorded { id: Text, offer: Offer }

// Several answers may be on their way, and staff may have moved on, so a notice names its own.
fn answer_text(sample: Sample, offer: Offer) -> Text {
  "{offer_text(offer, sample.currency)} for {sample.product.name}"
}

fn is_in_doubt(error: CallError) -> Bool { error.kind is :uncertain | :failed }

// The Undo button has gone by now, so it's no use saying to try again.
fn still_counted_text(answer: Str, error: CallError) -> Text {
  advice = if error.kind is :forbidden { error.message } else { "Remove it under Answers." }
  "Still counted: {answer}. {advice}"
}

data Tap { offer: Offer, time_stamp: F64 }

const double_tap_ms = 500.0

// A mouse counts its own clicks, but a finger or a key may not.
fn is_double(previous: Tap?, offer: Offer, event: PointerEvent) -> Bool {
  is_mouse = event.click_count > 0 and not event.touch and not event.pen
  if is_mouse { return event.click_count > 1 }
  previous is some(it) and it.offer == offer and event.time_stamp - it.time_stamp < double_tap_ms
}

pub view AnswerPad(sample: Sample) {
  // This is a var so that a colleague's answer can't move a button from under someone's finger.
  var quick_prices = usual_prices.quick_prices(sample.demand)
  var last_tap: Tap? = none
  var visitors = 0

  // Undo takes back the last answer that was entered, so this is none until that one is saved.
  var latest: Recorded? = none
  live unsaved = Server.answers.report.pending
    .filter(call => call.args.sample_id == sample.id)
    .map(call => offer_text(call.args.offer, sample.currency))

  fn tap(offer: Offer, event: PointerEvent) {
    if is_double(@last_tap, offer, event) {
      toasts.show("A double tap counts once. For another visitor, tap again.", kind: :warning)
    } else {
      @last_tap = Tap { offer, time_stamp: event.time_stamp }
      report(offer)
    }
  }

  fn report(offer: Offer) {
    @visitors += 1
    @latest = none
    send(offer, @visitors)
  }

  // Only with `queue` does the page pass on every press as a new one, and never drop it or take it
  // for another try. Each visitor has a queue of their own, since an answer that waited in one
  // would be lost without warning at a reload. The page still saves them in order.
  action send(offer: Offer, visitor: Int) {
    queue if running for visitor

    answer = answer_text(sample, offer)
    doubt = "May not be counted: {answer}. Look under Answers before you report it again."
    warning = lasting_notices.leave_for_next_page(doubt)
    id = await Server.answers.report(sample.id, offer) catch error {
      notice = if is_in_doubt(error) { doubt } else { "Not counted: {answer}. {error.message}" }
      lasting_notices.show(warning, notice)
      return
    }

    warning.withdraw()
    if visitor == @visitors { @latest = Recorded { id, offer } }
  }

  // If an action waited for Undo, leaving the page would warn that the answer may not be saved.
  task offer_undo {
    restart on @latest

    answer = @latest else return
    notice = "Recorded: {offer_text(answer.offer, sample.currency)}"
    if await toasts.show_with_button(notice, "Undo", kind: :success) {
      undo(answer.id, answer.offer)
    }
  }

  action undo(id: Text, offer: Offer) {
    queue if running for id

    answer = answer_text(sample, offer)
    doubt = "May still be counted: {answer}. Look under Answers, and remove it if it's there."
    warning = lasting_notices.leave_for_next_page(doubt)
    await Server.answers.remove(sample.id, id) catch error {
      // If it isn't found, the buyer has already removed it or its sample.
      if error.kind is not :not_found {
        notice = if is_in_doubt(error) { doubt } else { still_counted_text(answer, error) }
        return lasting_notices.show(warning, notice)
      }
    }

    warning.withdraw()
  }

  // Returns false if the person would rather correct the price.
  fn report_typed(price: Price) -> Bool {
    if usual_prices.is_surprising(sample.demand, price) {
      is_meant = await dialog.confirm(
        "Did they say {amounts.full(price, sample.currency)}?",
        detail: "That's over three times the highest answer so far.",
        accept: "Yes, record it",
        decline: "Correct it",
      )
      if not is_meant { return false }
    }

    report(:up_to(price))
    true
  }

  <div class="card stack pad">
    <hgroup>
      <p class="muted">"Ask the visitor"</p>
      <h2>"“What's the most you would pay for this?”"</h2>
    </hgroup>
    <div class="quick-prices" role="group" aria-label="Common answers">
      for price in @quick_prices key price.units {
        <button on.click={tap(:up_to(price), event)}>
          {amounts.short(price, sample.currency)}
        </button>
      }
    </div>
    <form on.submit={if await report_typed(form) { form.reset() }}>
      <MoneyField label="Another amount" name="price" currency={sample.currency} required/>
      <button class="primary">"Record"</button>
    </form>
    <button class="no-interest" on.click={tap(:no_interest, event)}>"No interest"</button>
    <p class="saving" role="status">
      if not @unsaved.is_empty() { "Saving: {@unsaved.join(", ")}" }
    </p>
    <small class="muted">
      "If they wouldn't pay anything, press No interest. Leaving them out makes demand look higher than it is."
    </small>
  </div>
}
