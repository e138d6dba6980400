// Tells staff of a save that failed, or that was still on its way when the page was left.
import page
import widgets/toasts

// A warning that's on the device. This account's next page shows it, unless it's withdrawn first.
pub type Warning { key: Text }

const prefix = "warning/"

pub fn leave_for_next_page(text: Str) -> Warning {
  warning = Warning { key: "{prefix}{Clock.now()}/{page.uuid()}" }
  warning.store(text)
  warning
}

pub fn Warning.withdraw(self) { @store(none) }

// If the browser allows no storage, the next page has only Stet's own notice of the last change.
fn Warning.store(self, text: Str?) { _ = Storage.set(:unsent, @key, text) }

const time_to_read = 10s

// The notice stays until it's dismissed. It may come just as the page is left, as at a sign-out, so
// the warning is kept until there has been time to read it.
pub action show(warning: Warning, text: Text) {
  overlap if running

  warning.store(text)
  toasts.show(text, kind: :error, duration: 0s)
  await sleep(time_to_read)
  warning.withdraw()
}

var has_looked = false

// This looks only once, since any later warning is about a save that this page is still sending.
pub fn show_those_left() {
  if @has_looked { return }
  @has_looked = true
  for key in Storage.keys(:unsent) {
    if key.starts_with(prefix) and Storage.get(:unsent, key) is some(text) {
      show(Warning { key }, text)
    }
  }
}
