// Estimated profit along the staircase. It climbs along each step, and drops at the step's edge.
import locale
import ../../../share/money { Money, Price }
import ../../../share/profit { Estimate }
import ../../../src/forecasts { Forecast }
import ../amounts
import ../verdict
import ./axis
import ./plot { Cursor, Curve, Marker, Plot, price_axis }

// Gives the estimates at both ends of each step. The first step is drawn only from its order's unit
// cost, since the deep losses below that would squash the rest of the chart. No range begins lower,
// and the named price is a step's own.
fn corners(forecast: Forecast) -> List<Estimate> {
  steps = forecast.sample.demand.steps
  var estimates = List<Estimate>()
  for at, step in steps {
    edge = verdict.estimate_at(forecast, step.price)
    start = if at == 0 {
      edge.order.unit.units.clamp(1, step.price.units)
    } else {
      steps[at - 1].price.units + 1
    }

    estimates.push(verdict.estimate_at(forecast, Money.units(start)))
    estimates.push(edge)
  }

  estimates
}

pub view ProfitChart(forecast: Forecast, marked: Price?, edit cursor: Cursor) {
  live sample = forecast.sample
  live estimates = corners(forecast)
  live profits = @estimates.map(estimate => estimate.profit.units)
  live x = price_axis(@sample.demand)
  live y = axis.covering(@profits.min() else 0, @profits.max() else 0)
  live points = @estimates.map(it => (@x.across(it.price.units), @y.down(it.profit.units)))

  <Plot
    sample={@sample}
    y={@y}
    marked={marked}
    cursor={edit @cursor}
    aria-label="Profit at each price"
  >
    view y_label(cents) {
      {locale.money(Money.units(cents), @sample.currency.code, compact: true)}
    }
    for range in forecast.break_even key range.low.units {
      (left, right) = (@x.across(range.low.units), @x.across(range.high.units))
      <div class="band" style.left="{left}%" style.width="{right - left}%"></div>
    }

    // The line is drawn twice, and each copy is clipped to its own side of zero.
    <div class="curves" style.--zero="{@y.down(0)}%">
      <Curve class="above" points={@points} base={@y.down(0)}/>
      <Curve class="below" points={@points} base={@y.down(0)}/>
    </div>
    if verdict.called_best(forecast) is some(best) {
      <span
        class="best"
        style.--across="{@x.across(best.price.units)}cqw"
        style.top="{@y.down(best.profit.units)}%"
      >
        "Best: {amounts.short(best.price, @sample.currency)}"
      </span>
    }
    if marked is some(price) {
      earned = verdict.estimate_at(forecast, price).profit
      <Marker at={(@x.across(price.units), @y.down(earned.units))}/>
    }
  </Plot>
}
