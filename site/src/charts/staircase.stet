// The staircase of how many visitors would buy at each price.
import ../../../share/demand { Demand }
import ../../../share/money { Price }
import ../../../src/samples { Sample }
import ./axis { Axis }
import ./plot { Cursor, Curve, Marker, Plot, Point, price_axis }

fn corners(demand: Demand, y: Axis) -> List<Point> {
  x = price_axis(demand)
  var points: List<Point> = [(0.0, y.down(demand.interested()))]
  for at, step in demand.steps {
    edge = x.across(step.price.units)
    points.push((edge, y.down(step.buyers)))
    points.push((edge, y.down(demand.steps.get(at + 1)?.buyers else 0)))
  }

  points
}

pub view Staircase(sample: Sample, marked: Price?, edit cursor: Cursor) {
  live demand = sample.demand
  live y = axis.covering(0, @demand.asked)

  <Plot
    sample={sample}
    y={@y}
    marked={marked}
    cursor={edit @cursor}
    aria-label="Staircase of demand"
  >
    view y_label(count) { {count.with_commas()} }
    <div class="everyone" style.top="{@y.down(@demand.asked)}%">
      <span>"All {@demand.asked} asked"</span>
    </div>
    <Curve points={corners(@demand, @y)} base={100.0}/>
    if marked is some(price) {
      <Marker at={(price_axis(@demand).across(price.units), @y.down(@demand.buyers_at(price)))}/>
    }
  </Plot>
}

// A small staircase with no labels, whose full height is everyone who was asked.
pub view SmallStaircase(demand: Demand) {
  <div class="small-staircase">
    <Curve
      points={corners(demand, Axis { low: 0, high: max(demand.asked, 1), step: 1 })}
      base={100.0}
    />
  </div>
}
