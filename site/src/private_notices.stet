// Keeps costs out of Stet's own notices, which quote lost typing and may outlast its screen.
import notices { Buttons, Notice, Notices }

// The id that a form with costs in it has to have.
pub const cost_form = "cost-form"

var cost_forms_open = 0
var has_opened_cost_form = false

// A form with costs in it draws this.
pub view HasCosts() {
  task count_form {
    @has_opened_cost_form = true
    @cost_forms_open += 1
    on_exit(() => { @cost_forms_open -= 1 })
    await until false
  }
}

// These draw only the notices that they reword, and Stet shows the rest in its usual way.
pub view PrivateNotices() {
  // A quote doesn't say which form it's from, and Stet holds typing until the page is reloaded.
  if not @has_opened_cost_form { return }

  <div class="private-notices">
    <Notices status class="alert warning">
      view show(notice) {
        if not notice.quote.is_empty() {
          <Reworded notice={notice}>
            "What you typed couldn't be kept, and may not have been saved."
          </Reworded>
        }
      }
    </Notices>

    // An error, such as for a price break, stays if new data or the session's end takes its form.
    // This is drawn only then, since it wouldn't be offered one that it had once passed over.
    if @cost_forms_open == 0 or Server.session_ended {
      <Notices class="alert warning">
        view show(notice) {
          if may_give_a_cost(notice) {
            <Reworded notice={notice}>"What you typed for a sample wasn't saved."</Reworded>
          }
        }
      </Notices>
    }
  </div>
}

// An error can give a cost or a quantity only in digits. One that has none, such as that the server
// can't be reached, is left as it is, since it says why nothing was saved.
fn may_give_a_cost(error: Notice) -> Bool {
  error.form == cost_form and error.text.bytes.any(byte => byte.is_digit())
}

view Reworded(notice: Notice, children: view()) {
  <div class="row"><span>children()</span><Buttons notice={notice}/></div>
}
