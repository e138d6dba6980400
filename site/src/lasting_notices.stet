// Tells staff of a save that failed, or that was still on its way when the page was left. Such a
// notice lasts, from one page to the next, until it has been read.
import calls { CallError }
import ./notice_toasts
import ./stored_notices
import ./stored_notices { StoredNotice }

// Returns what `save` does, or none if that fails. The notice is `in_doubt` if the save may have
// worked, and otherwise `not_saved`. It's stored first, since the page may be left at any time.
pub fn unless_saved<T>(
  in_doubt: Str,
  not_saved: fn(CallError) -> Text,
  save: fn() -> T fails CallError,
) -> T? {
  notice = stored_notices.add(in_doubt)
  saved = await save() catch error {
    show(notice, if error.kind is :uncertain | :failed { in_doubt } else { not_saved(error) })
    return none
  }

  notice.remove()
  saved
}

var has_looked = false

// This looks only once, since any later notice is about a save that this page is still sending.
pub fn show_those_left() {
  if @has_looked { return }
  @has_looked = true
  for (notice, text) in stored_notices.all() { show(notice, text) }
}

// The notice stays on this page until it's dismissed, and on the device until it has been read.
action show(notice: StoredNotice, text: Text) {
  overlap if running

  notice.reword(text)
  watch_until_read(notice, text)
  await notice_toasts.show_until_dismissed(notice, text)
  watch_until_read.stop_for(notice)
  notice.mark_read(text)
}

const time_to_read = 10s
const glance = 250ms

// This adds up glances, and doesn't read the clock, which runs on while the device sleeps.
action watch_until_read(notice: StoredNotice, text: Text) {
  skip if running for notice

  await next_draw()
  var time_in_view = 0s
  while time_in_view < time_to_read {
    was_in_view = notice_toasts.is_in_plain_view(notice)
    await sleep(glance)
    if was_in_view and notice_toasts.is_in_plain_view(notice) { time_in_view += glance }
  }

  notice.mark_read(text)
}
