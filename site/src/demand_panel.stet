// What everyone in the shop sees of a sample: the pad for answers, and the demand so far.
import icons { Icon }
import ../../share/money { Price }
import ../../src/samples { Sample }
import ./amounts
import ./answer_pad { AnswerPad }
import ./charts/plot { Cursor }
import ./charts/staircase { Staircase }

pub view DemandPanel(sample: Sample) {
  <div class="with-aside">
    if sample.is_on_counter {
      <aside><AnswerPad sample={sample} key={sample.id}/></aside>
    }
    <div class="stack">
      <DemandFigures sample={sample}/>
      <DemandChart sample={sample}/>
    </div>
  </div>
}

view DemandFigures(sample: Sample) {
  live demand = sample.demand

  <dl class="stats">
    <div><dt>"Visitors asked"</dt><dd>{@demand.asked.with_commas()}</dd></div>
    <div><dt>"Not interested"</dt><dd>{@demand.uninterested().with_commas()}</dd></div>
    <div>
      <dt>"Half would pay"</dt>
      <dd>{amounts.price_or_dash(@demand.half_would_pay(), sample.currency)}</dd>
    </div>
    <div>
      <dt>"Highest answer"</dt>
      <dd>{amounts.price_or_dash(@demand.highest_offer(), sample.currency)}</dd>
    </div>
  </dl>
}

pub view DemandChart(sample: Sample) {
  var cursor = Cursor {}

  if sample.demand.steps.first() is some(lowest) {
    price = @cursor.price(sample.demand.half_would_pay() else lowest.price)
    <DemandCard sample={sample} price={price} cursor={edit @cursor}/>
  } else {
    <div class="empty">
      <Icon name={icons.chart_no_axes_column_decreasing}/>
      <h2>
        if sample.demand.asked == 0 { "No answers yet" } else { "No interest so far" }
      </h2>
      <p>"The staircase appears as soon as a visitor names a price."</p>
    </div>
  }
}

pub view DemandCard(sample: Sample, price: Price?, edit cursor: Cursor) {
  live asked = sample.demand.asked

  <figure class="card chart">
    <figcaption>
      <h2>"How many would buy at each price"</h2>
      <p class="demand-reading">
        if price is some(marked) {
          buyers = sample.demand.buyers_at(marked)
          "At " <strong>{amounts.full(marked, sample.currency)}</strong> ", "
          <strong>"{buyers} of {@asked}"</strong> " would buy ({amounts.percent(buyers, @asked)})"
        } else {
          "Point at the chart to read it"
        }
      </p>
    </figcaption>
    <Staircase sample={sample} marked={price} cursor={edit @cursor}/>
  </figure>
}
