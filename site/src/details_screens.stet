// The buyer's forms for adding a sample and editing one.
import calls
import editing { Draft }
import icons { Icon }
import router
import ../../share/costs { Costs }
import ../../share/money { Currency }
import ../../share/product { Category, Product }
import ../../src/account
import ../../src/samples { Details }
import ../../src/shop
import ./amounts { MoneyField }
import ./layout { Field, Shell }
import ./private_notices { HasCosts, cost_form }
import ./quote_fields { QuoteFields }

// Both forms say `data-never-store`, since staff may use the same device afterward.
view NewSampleScreen() at "/samples/new" in Shell {
  live is_buyer = await Server.account.is_buyer()
  live currency = await Server.shop.currency()
  var draft = Draft<Details>.blank()

  <title>"Add a sample"</title>
  <h1>"Add a sample"</h1>
  if @is_buyer {
    <form
      id={cost_form}
      data-never-store=""
      edits={edit @draft}
      key={1}
      on.submit={
        quote_fields.settle_breaks(edit @draft.costs, @currency)
        id = await Server.samples.add(form)
        router.push("/samples/{id}")
      }
    >
      <DetailsFields details={edit @draft} currency={@currency}/>
      <p class="muted">
        "Amounts are in "
        <a href="/account">"the shop's currency"</a>
        ", which is {@currency.code}."
      </p>
      <footer>
        <button type="button" on.click={router.push("/")}>"Cancel"</button>
        <button class="primary">"Put on the counter"</button>
      </footer>
    </form>
  } else {
    <p class="alert">"Only the shop's buyer can add a sample."</p>
  }
}

view EditSampleScreen(id: Text) at "/samples/{id}/edit" in Shell {
  live saved = await Server.samples.details(id)
  live currency = await Server.shop.currency()
  var draft = Draft.of(@saved)

  <title>"Edit {@saved.product.name}"</title>
  <h1>"Edit {@saved.product.name}"</h1>
  <form
    id={cost_form}
    data-never-store=""
    edits={edit @draft}
    key={id}
    on.submit={
      quote_fields.settle_breaks(edit @draft.costs, @currency)
      await Server.samples.update(id, form)
      router.push("/samples/{id}")
    }
  >
    <DetailsFields details={edit @draft} currency={@currency}/>
    <footer>
      <button type="button" on.click={router.push("/samples/{id}")}>"Cancel"</button>
      <button class="primary">"Save"</button>
    </footer>
  </form>
}

view DetailsFields(edit details: Draft<Details>, currency: Currency) {
  <HasCosts/>
  <div class="columns">
    <ProductFields product={edit @details.product}/>
    <div class="stack">
      <CostFields costs={edit @details.costs} currency={currency}/>
      <QuoteFields costs={edit @details.costs} currency={currency}/>
    </div>
  </div>
}

view ProductFields(edit product: Draft<Product>) {
  <div class="card stack">
    <div class="row">
      <h2>"The product"</h2>
      <span class="badge end"><Icon name={icons.eye}/>"Staff see this"</span>
    </div>
    <Field label="Name" value={edit @product.name} required autocomplete="off"/>
    <label>
      "Category"
      <select value={edit @product.category}>
        for category in Category.all { <option value={category.name}>{category.label}</option> }
      </select>
    </label>
    <label>
      "What to tell visitors (optional)"
      <textarea
        rows="4"
        placeholder="What it's made of, and which work it comes from"
        value={edit @product.description}
      ></textarea>
    </label>
  </div>
}

view CostFields(edit costs: Draft<Costs>, currency: Currency) {
  <div class="card stack">
    <div class="row">
      <h2>"The production run"</h2>
      <span class="badge primary end"><Icon name={icons.lock}/>"Buyer only"</span>
    </div>
    <MoneyField
      label="Setup cost"
      hint="Paid once, as for artwork, molds or a license."
      currency={currency}
      value={edit @costs.setup}
      required
    />
    <MoneyField
      label="Unit cost"
      hint="Paid for each one that's made, below any price break."
      currency={currency}
      value={edit @costs.unit}
      required
    />
    <div>
      <label>
        "Expected audience"
        <input
          aria-label="Expected audience"
          inputmode="numeric"
          autocomplete="off"
          value={edit @costs.audience}
          required
        />
        <small>"How many visitors will see it on sale, whether or not they buy."</small>
      </label>
    </div>
  </div>
}
