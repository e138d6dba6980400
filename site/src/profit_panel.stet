// The buyer's view of one sample: its best price, where it breaks even, and the sums behind those.
import icons { Icon }
import ../../share/money { Price }
import ../../share/profit { Estimate }
import ../../src/forecasts { Forecast }
import ./amounts { MoneyField }
import ./charts/plot { Cursor }
import ./charts/profit_chart { ProfitChart }
import ./demand_panel { DemandCard, DemandChart }
import ./price_table { PriceTable }
import ./verdict

pub view ProfitPanel(sample_id: Text) {
  live loaded = Server.forecasts.one(sample_id)

  forecast = @loaded else return

  if forecast.best is some(best) {
    <Outlook forecast={forecast} best={best}/>
  } else if forecast.sample.demand.highest_offer() is some(highest) {
    <BelowCost forecast={forecast} highest={highest}/>
  } else {
    <div class="empty">
      <Icon name={icons.chart_line}/>
      <h2>"Nothing to estimate yet"</h2>
      <p>"The best price appears as soon as a visitor would pay the unit cost."</p>
    </div>
  }
}

view BelowCost(forecast: Forecast, highest: Price) {
  live unit_cost = amounts.full(forecast.costs.unit, forecast.sample.currency)
  live highest_answer = amounts.full(highest, forecast.sample.currency)

  <div class="stack outlook">
    <div class="card stack below-cost">
      <h2>"Nobody who was asked would pay the unit cost"</h2>
      <p>
        "The unit cost is " <strong>{@unit_cost}</strong> ", and the highest answer is "
        <strong>{@highest_answer}</strong> ". This sample breaks even at no price."
      </p>
      <a href="/samples/{forecast.sample.id}/edit">"Edit the costs"</a>
    </div>
    if verdict.caution(forecast) is some(caution) { <p class="alert warning">{caution}</p> }
    <DemandChart sample={forecast.sample}/>
  </div>
}

view Outlook(forecast: Forecast, best: Estimate) {
  var cursor = Cursor {}
  live price = @cursor.price(best.price)

  <div class="stack outlook">
    <Headline forecast={forecast} best={best}/>
    if verdict.caution(forecast) is some(caution) { <p class="alert warning">{caution}</p> }
    <div class="with-aside">
      <div class="stack">
        <ProfitCard forecast={forecast} price={@price} cursor={edit @cursor}/>
        <DemandCard sample={forecast.sample} price={@price} cursor={edit @cursor}/>
        <div class="card stack"><h2>"Price by price"</h2><PriceTable forecast={forecast}/></div>
      </div>
      <aside class="card stack">
        // As a search, it's not taken for unsaved work when the box goes.
        <MoneyField
          type="search"
          label="Try a price"
          hint="Type one, or point at a chart."
          currency={forecast.sample.currency}
          placeholder={best.price.text()}
          data-never-store=""
          value={edit @cursor.chosen}
          aria-invalid={if @cursor.is_mistyped() { "true" }}
          aria-describedby={if @cursor.is_mistyped() { "not-a-price" }}
          on.input={@cursor.hovered = none}
        />
        if @cursor.is_mistyped() {
          <small id="not-a-price" class="field-error" role="alert">
            "That isn't a price. Enter just a number from 0.01 to 100,000, with up to two decimals, such as 12.50."
          </small>
        }
        if @price is some(tried) { <Sums forecast={forecast} price={tried}/> }
        <a href="/samples/{forecast.sample.id}/edit">"Edit the costs"</a>
      </aside>
    </div>
  </div>
}

view Headline(forecast: Forecast, best: Estimate) {
  live currency = forecast.sample.currency

  <dl class="stats">
    <div>
      <dt>
        if verdict.called_best(forecast) is none { "Smallest loss at" } else { "Best price" }
      </dt>
      <dd>{amounts.full(best.price, @currency)}</dd>
    </div>
    <div>
      <dt>"Estimated profit"</dt>
      <dd class={amounts.tone(best.profit)}>{amounts.full(best.profit, @currency)}</dd>
    </div>
    <div><dt>"Estimated sales"</dt><dd>{best.sales.with_commas()}</dd></div>
    <div class="ranges" class.several={forecast.break_even.size > 1}>
      <dt>"Breaks even"</dt>
      <dd>
        for i, range in verdict.break_even_ranges(forecast) key i {
          if i > 0 { ", " }
          <span>{range}</span>
        }
      </dd>
    </div>
  </dl>
  <dl class="stats order">
    <div><dt>"How many to order"</dt><dd>{best.order.quantity.with_commas()}</dd></div>
    <div><dt>"Cost of each"</dt><dd>{amounts.full(best.order.unit, @currency)}</dd></div>
    <div><dt>"Left unsold"</dt><dd>{best.order.unsold.with_commas()}</dd></div>
    <div><dt>"Paid up front"</dt><dd>{amounts.full(best.order.up_front, @currency)}</dd></div>
  </dl>
}

view ProfitCard(forecast: Forecast, price: Price?, edit cursor: Cursor) {
  live currency = forecast.sample.currency

  <figure class="card chart profit-card">
    <figcaption>
      <h2>
        "Profit at each price"
        if not forecast.break_even.is_empty() {
          <span class="badge success">"Green breaks even"</span>
        }
      </h2>
      <p class="profit-reading">
        if price is some(marked) {
          earned = verdict.estimate_at(forecast, marked).profit
          "At " <strong>{amounts.full(marked, @currency)}</strong>
          if earned < 0 { ", it loses " } else { ", it earns " }
          <strong>{amounts.full(earned.abs(), @currency)}</strong>
        } else {
          "Point at the chart to read it"
        }
      </p>
    </figcaption>
    <ProfitChart forecast={forecast} marked={price} cursor={edit @cursor}/>
  </figure>
}

view Sums(forecast: Forecast, price: Price) {
  live costs = forecast.costs
  live currency = forecast.sample.currency
  live estimate = verdict.estimate_at(forecast, price)
  live order = @estimate.order

  <dl class="sums">
    <div><dt>"Would buy"</dt><dd>"{@estimate.buyers} of {forecast.sample.demand.asked}"</dd></div>
    <div><dt>"Expected audience"</dt><dd>{@costs.audience.with_commas()}</dd></div>
    <div class="total"><dt>"Sales"</dt><dd>"about {@estimate.sales.with_commas()}"</dd></div>

    <div><dt>"Order"</dt><dd>{amounts.order_text(@order, @currency)}</dd></div>
    <div class="total"><dt>"Left unsold"</dt><dd>{@order.unsold.with_commas()}</dd></div>

    <div><dt>"Price"</dt><dd>{amounts.full(price, @currency)}</dd></div>
    <div><dt>"Less unit cost"</dt><dd>{amounts.full(@order.unit, @currency)}</dd></div>
    <div class="total">
      <dt>"Margin on each"</dt><dd>{amounts.full(price - @order.unit, @currency)}</dd>
    </div>

    <div>
      <dt>"Margin on all sales"</dt>
      <dd>{amounts.full(@estimate.profit + @costs.setup + @order.unsold_cost, @currency)}</dd>
    </div>
    <div><dt>"Less unsold stock"</dt><dd>{amounts.full(@order.unsold_cost, @currency)}</dd></div>
    <div><dt>"Less setup cost"</dt><dd>{amounts.full(@costs.setup, @currency)}</dd></div>
    <div class="total">
      <dt>"Profit"</dt>
      <dd class={amounts.tone(@estimate.profit)}>{amounts.full(@estimate.profit, @currency)}</dd>
    </div>
  </dl>
}
