// The buyer's screens for adding a sample and editing one, and the form that they share.
import calls
import editing { Draft }
import icons { Icon }
import router
import ../../share/costs { Costs }
import ../../share/money { Currency }
import ../../share/product { Category, Product }
import ../../src/account
import ../../src/samples { Details }
import ../../src/shop
import ./amounts { MoneyField }
import ./layout { Field, Shell }
import ./private_notices { HasCosts, cost_form }
import ./quote_fields { QuoteFields }

view NewSampleScreen() at "/samples/new" in Shell {
  live is_buyer = await Server.account.is_buyer()
  live currency = await Server.shop.currency()

  <title>"Add a sample"</title>
  <h1>"Add a sample"</h1>
  if @is_buyer {
    <DetailsForm saved={none} currency={@currency}/>
  } else {
    <p class="alert">"Only the shop's buyer can add a sample."</p>
  }
}

view EditSampleScreen(id: Text) at "/samples/{id}/edit" in Shell {
  live details = await Server.samples.details(id)
  live currency = await Server.shop.currency()

  <title>"Edit {@details.product.name}"</title>
  <h1>"Edit {@details.product.name}"</h1>
  <DetailsForm saved={SavedSample { id, details: @details }} currency={@currency}/>
}

data SavedSample { id: Text, details: Details }

// Edits `saved`, or adds a sample if that's none. This is the only form that has costs in it, so
// only this has to keep them private. `data-never-store` keeps them off a device that staff may use
// next, and its id and `HasCosts` keep them out of Stet's notices.
view DetailsForm(saved: SavedSample?, currency: Currency) {
  var draft = Draft.of(copy saved?.details)

  fn cancel() {
    router.push(if saved is some(sample) { "/samples/{sample.id}" } else { "/" })
  }

  <form
    id={cost_form}
    data-never-store=""
    edits={edit @draft}
    key={saved?.id}
    on.submit={
      quote_fields.refuse_wrong_breaks(@draft.costs, currency)
      quote_fields.drop_blank_breaks(edit @draft.costs)
      if saved is some(sample) {
        await Server.samples.update(sample.id, form)
        router.push("/samples/{sample.id}")
      } else {
        id = await Server.samples.add(form)
        router.push("/samples/{id}")
      }
    }
  >
    <HasCosts/>
    <div class="columns">
      <ProductFields product={edit @draft.product}/>
      <div class="stack">
        <CostFields costs={edit @draft.costs} currency={currency}/>
        <QuoteFields costs={edit @draft.costs} currency={currency}/>
      </div>
    </div>
    if saved is none {
      <p class="muted">
        "Amounts are in "
        <a href="/account">"the shop's currency"</a>
        ", which is {currency.code}."
      </p>
    }
    <footer>
      <button type="button" on.click={cancel()}>"Cancel"</button>
      <button class="primary">
        if saved is none { "Put on the counter" } else { "Save" }
      </button>
    </footer>
  </form>
}

view ProductFields(edit product: Draft<Product>) {
  <div class="card stack">
    <div class="row">
      <h2>"The product"</h2>
      <span class="badge end"><Icon name={icons.eye}/>"Staff see this"</span>
    </div>
    <Field label="Name" value={edit @product.name} required autocomplete="off"/>
    <label>
      "Category"
      <select value={edit @product.category}>
        for category in Category.all { <option value={category.name}>{category.label}</option> }
      </select>
    </label>
    <label>
      "What to tell visitors (optional)"
      <textarea
        rows="4"
        placeholder="What it's made of, and which work it comes from"
        value={edit @product.description}
      ></textarea>
    </label>
  </div>
}

view CostFields(edit costs: Draft<Costs>, currency: Currency) {
  <div class="card stack">
    <div class="row">
      <h2>"The production run"</h2>
      <span class="badge primary end"><Icon name={icons.lock}/>"Buyer only"</span>
    </div>
    <MoneyField
      label="Setup cost"
      hint="Paid once, as for artwork, molds or a license."
      currency={currency}
      value={edit @costs.setup}
      required
    />
    <MoneyField
      label="Unit cost"
      hint="Paid for each one that's made, below any price break."
      currency={currency}
      value={edit @costs.unit}
      required
    />
    <div>
      <label>
        "Expected audience"
        <input
          aria-label="Expected audience"
          inputmode="numeric"
          autocomplete="off"
          value={edit @costs.audience}
          required
        />
        <small>"How many visitors will see it on sale, whether or not they buy."</small>
      </label>
    </div>
  </div>
}
