// Tells staff of a save that failed, or that was still on its way when the page was left.
import page
import widgets/toasts

// A warning that's on the device. This account's next page shows it, unless it's withdrawn first.
pub type Warning { key: Text }

const prefix = "warning/"

pub fn leave_for_next_page(text: Str) -> Warning {
  warning = Warning { key: "{prefix}{Clock.now()}/{page.uuid()}" }
  warning.store(text)
  warning
}

pub fn Warning.withdraw(self) { @store(none) }

// If the browser's storage is off or full, the next page names nothing.
fn Warning.store(self, text: Str?) { _ = Storage.set(:unsent, @key, text) }

// Another tab may have put later news in its place, which is still to be read.
fn Warning.mark_read(self, text: Str) {
  if Storage.get(:unsent, @key) == text { @withdraw() }
}

// The keys of the warnings that have a notice on this page, oldest first.
var shown: List<Text> = []

// The notice stays until it's dismissed. The page may be left before anyone has seen it, so the
// warning is kept until it has been read.
pub action show(warning: Warning, text: Text) {
  overlap if running

  warning.store(text)
  @shown.push(warning.key)
  watch_until_read(warning, text)

  // Only a toast with a button tells when it's dismissed. style.css hides one that has no label.
  _ = await toasts.show_with_button(text, "", kind: :error, duration: 0s)
  watch_until_read.stop_for(warning)
  @shown.retain(key => key != warning.key)
  warning.mark_read(text)
}

const time_to_read = 10s
const glance = 250ms

// This adds up glances, and doesn't read the clock, which runs on while the device sleeps.
action watch_until_read(warning: Warning, text: Text) {
  skip if running for warning

  await next_draw()
  var time_in_view = 0s
  while time_in_view < time_to_read {
    was_in_view = is_in_plain_view(warning)
    await sleep(glance)
    if was_in_view and is_in_plain_view(warning) { time_in_view += glance }
  }

  warning.mark_read(text)
}

fn is_in_plain_view(warning: Warning) -> Bool {
  if not Window.is_visible() or page.exists("dialog") { return false }

  // The newest toast is drawn first. A page that's signing out draws none.
  place = @shown.find(warning.key) else return false
  box = page.rect(".toast:nth-last-child({place + 1} of :has(> button:empty))") else return false

  // A long list of them runs off the window, and under Stet's own notices.
  (_, height) = Window.size()
  is_covered = page.rect("#notices") is some(cover) and cover.overlaps(box)
  0.0 <= box.y and box.y + box.height <= F64(height) and not is_covered
}

var has_looked = false

// This looks only once, since any later warning is about a save that this page is still sending.
pub fn show_those_left() {
  if @has_looked { return }
  @has_looked = true
  for key in Storage.keys(:unsent) {
    if key.starts_with(prefix) and Storage.get(:unsent, key) is some(text) {
      show(Warning { key }, text)
    }
  }
}
