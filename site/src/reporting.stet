// Saves an answer or takes one back, and words the notice that staff get if that fails.
import calls { CallError }
import ../../share/demand { Offer }
import ../../src/answers
import ../../src/samples { Sample }
import ./amounts { offer_text }
import ./lasting_notices

// Several answers may be on their way, and staff may have moved on, so a notice names its own.
fn answer_text(sample: Sample, offer: Offer) -> Text {
  "{offer_text(offer, sample.currency)} for {sample.product.name}"
}

// Returns the answer's id, or none if it isn't known to be saved.
pub fn report(sample: Sample, offer: Offer) -> Text? {
  answer = answer_text(sample, offer)
  await lasting_notices.unless_saved(
    in_doubt: "May not be counted: {answer}. Look under Answers before you report it again.",
    not_saved: error => "Not counted: {answer}. {error.message}",
    save: () => await Server.answers.report(sample.id, offer),
  )
}

pub fn take_back(sample: Sample, id: Str, offer: Offer) {
  answer = answer_text(sample, offer)
  _ = await lasting_notices.unless_saved(
    in_doubt: "May still be counted: {answer}. Look under Answers, and remove it if it's there.",
    not_saved: error => "Still counted: {answer}. {removal_advice(error)}",
    save: () => await remove_if_there(sample.id, id),
  )
}

// If it isn't found, the buyer has already removed it or its sample.
fn remove_if_there(sample_id: Str, id: Str) {
  await Server.answers.remove(sample_id, id) catch error {
    if error.kind is not :not_found { fail error }
  }
}

// The Undo button has gone by now, so it's no use saying to try again.
fn removal_advice(error: CallError) -> Text {
  if error.kind is :forbidden { error.message } else { "Remove it under Answers." }
}
