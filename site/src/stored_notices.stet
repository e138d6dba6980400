// Keeps a notice on the device, for this account's next page to show.
import page

pub type StoredNotice { key: Text }

// Devices already have notices under this prefix, so it can't change.
const prefix = "warning/"

pub fn add(text: Str) -> StoredNotice {
  notice = StoredNotice { key: "{prefix}{Clock.now()}/{page.uuid()}" }
  notice.reword(text)
  notice
}

// Gives each one with its text.
pub fn all() -> List<(StoredNotice, Text)> {
  Storage.keys(:unsent)
    .filter(key => key.starts_with(prefix))
    .filter_map(key => (StoredNotice { key }, try Storage.get(:unsent, key)))
}

// If the browser's storage is off or full, the next page names nothing.
pub fn StoredNotice.reword(self, text: Str) { _ = Storage.set(:unsent, @key, text) }

pub fn StoredNotice.remove(self) { _ = Storage.set(:unsent, @key, none) }

// Another tab may have reworded it with later news, which is still to be read.
pub fn StoredNotice.mark_read(self, text: Str) {
  if Storage.get(:unsent, @key) == text { @remove() }
}
