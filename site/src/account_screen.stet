// A user's own account, and for the buyer, the shop's currency.
import editing { Draft }
import widgets/toasts
import ../../share/money { Currency }
import ../../src/account
import ../../src/shop
import ./layout { Field, Shell }

view AccountScreen() at "/account" in Shell {
  live name = await Server.account.my_name()
  live is_buyer = await Server.account.is_buyer()
  live currency = await Server.shop.currency()

  <title>"Settings"</title>
  <header><hgroup><h1>"Settings"</h1><p>"Signed in as {@name}"</p></hgroup></header>
  <div class="settings">
    if @is_buyer { <CurrencyForm current={@currency}/> }
    <PasswordForm/>
  </div>
}

view CurrencyForm(current: Currency) {
  var draft = Draft.of(current)

  <form
    class="card"
    edits={edit @draft}
    key={1}
    on.submit={
      await Server.shop.set_currency(form)
      toasts.show("The currency has been saved.", kind: :success)
    }
  >
    <h2>"The shop's currency"</h2>
    <label>
      "Currency"
      <select value={edit @draft}>
        for choice in Currency.all { <option value={choice.name}>{choice.label}</option> }
      </select>
    </label>
    <small class="muted">
      "Costs aren't converted, and it's fixed once a visitor has answered."
    </small>
    <button>"Save currency"</button>
  </form>
}

view PasswordForm() {
  var is_changed = false

  <form
    class="card"
    on.submit={
      @is_changed = false
      await Server.account.change_password(form)
      form.reset()
      @is_changed = true
    }
  >
    <h2>"Your password"</h2>
    <Field
      label="Current password"
      name="old_password"
      type="password"
      required
      autocomplete="current-password"
    />
    <Field
      label="New password"
      name="new_password"
      type="password"
      required
      autocomplete="new-password"
    />
    <button>"Change password"</button>
    <p role="status">
      if @is_changed { "Your password has been changed." }
    </p>
  </form>
}
