// Tells a double tap on the pad from two visitors who gave the same answer.
import ../../share/demand { Offer }

pub data Tap { offer: Offer, time_stamp: F64 }

const double_tap_ms = 500.0

// A mouse counts its own clicks, but a finger or a key may not.
pub fn is_double(previous: Tap?, offer: Offer, event: PointerEvent) -> Bool {
  is_mouse = event.click_count > 0 and not event.touch and not event.pen
  if is_mouse { return event.click_count > 1 }
  previous is some(it) and it.offer == offer and event.time_stamp - it.time_stamp < double_tap_ms
}
