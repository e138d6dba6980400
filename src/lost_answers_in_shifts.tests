// Plays generated shifts at a till, and compares what was saved with what staff were told.
import test_server
import test_tabs { BrowserTab, open_tab, role }
import server/scenarios { wait }
import ../share/demand { Offer }
import ../share/money { Money }
import ./helpers { add_sample, enter, invited, offers, sign_in_by_form, signed_in }
import ./main { play }

with scenarios, test_tabs

type Trouble = fine | slow | one_lost_reply | no_replies | offline
type Leaving = stay | switch_tabs | reload | close_the_tab | sign_out

// The network changes, and some visitors answer. Staff may press Undo, meaning to take back the
// last answer that they entered, and may leave the pad before all of that is saved.
data Rush { trouble: Trouble, visitors: Visitors, undoes: Bool, is_patient: Bool, leaving: Leaving }

type Visitors = Int where 0 <= it <= 3
type Shift = List<Rush> where 1 <= it.size <= 3

fn cause(tab: BrowserTab, trouble: Trouble) {
  match trouble {
    :fine => tab.set_network(:ok)
    :slow => tab.set_network(:late_request(2s))
    :one_lost_reply => tab.set_network(:lost_reply(1))
    :no_replies => tab.set_network(:lost_reply(test_server.every_time))
    :offline => tab.set_network(:offline)
  }
}

// Each visitor names a different amount, so that a notice can be told from another's.
fn offer_of(visitor: Int) -> Offer { :up_to(Money.units(3_100 + visitor)) }

fn text_of(visitor: Int) -> Text { "$31.{visitor.zero_pad(2)} for Mug" }

// How many times staff would take a visitor to be counted, from all that they've seen.
fn times_as_told(seen: Str, visitor: Int, is_undone: Bool) -> List<Int> {
  answer = text_of(visitor)
  if seen.contains("Not counted: {answer}") { return [0] }
  if seen.contains("Still counted: {answer}") { return [1] }
  if seen.contains("May not be counted: {answer}") { return [0, 1] }
  if seen.contains("May still be counted: {answer}") { return [0, 1] }
  if is_undone { [0] } else { [1] }
}

test "each visitor is counted as staff meant, or else staff are told which one isn't" (
  shift: Shift,
) {
  set_time_limit(3m)
  play(() => {
    (buyer, _) = (signed_in("buyer"), invited("ann"))
    mug = add_sample(buyer, "Mug")
    var tab = open_tab("/samples/{mug}")
    sign_in_by_form(tab, "ann", "a-password")

    // This leaves Undo on offer for the first rush.
    enter(tab, offer_of(0))

    var asked = 1, undone = Set<Int>(), seen = ""
    for rush in shift {
      cause(tab, rush.trouble)
      for _ in 0..rush.visitors {
        enter(tab, offer_of(asked))
        asked += 1
      }

      if rush.undoes and tab.is_visible("Undo") {
        tab.click("Undo")
        undone.add(asked - 1)
      }

      if rush.is_patient { wait(1m) }
      seen.add(tab.screen())
      match rush.leaving {
        :stay => {}
        :switch_tabs => for name in ["Answers", "Demand"] { tab.click(role(:tab, name)) }
        :reload => {
          tab.set_network(:ok)
          tab.reload()
        }
        :close_the_tab => {
          tab.set_network(:ok)
          tab.close()
          tab = open_tab("/samples/{mug}")
        }
        :sign_out => {
          tab.click("Sign out")
          wait(1m)
          tab.set_network(:ok)
          tab.visit("/samples/{mug}")
          sign_in_by_form(tab, "ann", "a-password")
        }
      }
    }

    tab.set_network(:ok)
    wait(2m)
    seen.add(tab.screen())

    saved = offers(buyer, mug)
    for visitor in 0..asked {
      times = saved.count(offer => offer == offer_of(visitor))
      expect times_as_told(seen, visitor, is_undone: undone.has(visitor)).has(times)
    }
  })
}
