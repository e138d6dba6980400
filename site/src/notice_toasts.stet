// Draws a lasting notice as a toast, and tells whether that can be seen.
//
// Only a toast with a button tells when it's dismissed, so each of these has a button with no
// label, which style.css hides. A toast can't be given an id or a class, but no other has an empty
// button, so that also picks these out from the rest.
import page
import widgets/toasts
import ./stored_notices { StoredNotice }

// The notices that have a toast on this page, oldest first.
var shown: List<StoredNotice> = []

pub fn show_until_dismissed(notice: StoredNotice, text: Str) {
  @shown.push(notice)
  _ = await toasts.show_with_button(text, "", kind: :error, duration: 0s)
  @shown.retain(other => other != notice)
}

pub fn is_in_plain_view(notice: StoredNotice) -> Bool {
  if not Window.is_visible() or page.exists("dialog") { return false }

  // The newest toast is drawn first, so this counts those with an empty button from the end. A page
  // that's signing out draws none.
  place = @shown.find(notice) else return false
  box = page.rect(".toast:nth-last-child({place + 1} of :has(> button:empty))") else return false

  // A long list of them runs off the window, and under Stet's own notices.
  (_, height) = Window.size()
  is_covered = page.rect("#notices") is some(cover) and cover.overlaps(box)
  0.0 <= box.y and box.y + box.height <= F64(height) and not is_covered
}
