// The frame that the charts share, with prices along the bottom. Shapes are drawn in a square of
// 100 by 100 that's stretched to fit. Labels and dots are HTML, so they keep their size on a phone.
import editing { Draft }
import ../../../share/demand { Demand, Step }
import ../../../share/money { Money, Price }
import ../../../src/samples { Sample }
import ../amounts
import ./axis { Axis }

pub type Point = (F64, F64)

// The price that someone is pointing at, or else the one that they last chose. They may have typed
// that, so it's a draft, which tells an empty box from one that holds something else.
pub data Cursor { hovered: Price? = none, chosen: Draft<Price> = Draft<Price>.blank() }

pub fn Cursor.is_mistyped(self) -> Bool {
  @chosen.value() is none and not @chosen.text().is_blank()
}

// `usual` stands in for no choice, and never for a mistyped one.
pub fn Cursor.price(self, usual: Price) -> Price? {
  if @hovered is not none { return @hovered }
  if @is_mistyped() { none } else { @chosen.value() else usual }
}

// This runs past the highest answer, so that the last drop can be seen.
pub fn price_axis(demand: Demand) -> Axis {
  axis.covering(0, (demand.highest_offer()?.units else 0) + 1)
}

// It works as a slider too, which the pointer or the arrow keys move from step to step.
pub view Plot(
  sample: Sample,
  y: Axis,
  y_label: view(Int),
  marked: Price?,
  edit cursor: Cursor,
  children: view(),
  ...div,
) {
  live x = price_axis(sample.demand)
  live prices = @x.ticks().map(tick => (tick, amounts.short(Money.units(tick), sample.currency)))
  live longest = @prices.map(((_, label)) => label.char_count()).max() else 0

  // With no price marked, the slider is at its left end.
  live cents = marked?.units else 0

  fn nearest_step(event: PointerEvent) -> Price? {
    pointer = 100.0 * event.x / event.width
    sample.demand.steps.min_by(step => (@x.across(step.price.units) - pointer).abs())?.price
  }

  fn move_to(next: Step?) {
    if next is some(step) { @cursor = Cursor { chosen: Draft.of(step.price) } }
  }

  <div
    class="plot"
    style.--longest="{@longest}ch"
    role="slider"
    tabindex="0"
    aria-valuemin="0"
    aria-valuemax={@x.high}
    aria-valuenow={@cents}
    aria-valuetext={amounts.price_or_dash(marked, sample.currency)}
    on.keydown.left.prevent={move_to(
      sample.demand.steps.last_where(step => step.price.units < @cents)
    )}
    on.keydown.right.prevent={move_to(
      sample.demand.steps.first_where(step => step.price.units > @cents)
    )}
    on.pointermove={@cursor.hovered = nearest_step(event)}
    on.pointerleave={@cursor.hovered = none}
    on.click={if nearest_step(event) is some(price) { @cursor.chosen.set(price) }}
    ...
  >
    for tick in y.ticks() {
      <div class="y-tick" class.zero={tick == 0} style.top="{y.down(tick)}%">
        <span>y_label(tick)</span>
      </div>
    }
    <div class="x-ticks" style.--intervals="{@prices.size - 1}">
      for (tick, label) in @prices key tick {
        <span class="x-tick" style.left="{@x.across(tick)}%">{label}</span>
      }
    </div>
    children()
  </div>
}

// A line, with the area between it and `base` filled in. It takes the color of the text.
pub view Curve(points: [Point], base: F64, ...svg) {
  live line = points.map(((x, y)) => "{x},{y}").join(" ")

  <svg viewBox="0 0 100 100" preserveAspectRatio="none" aria-hidden="true" ...>
    if points.first() is some(first) and points.last() is some(last) {
      <polygon points="{first.0},{base} {@line} {last.0},{base}"/>
      <polyline points={@line}/>
    }
  </svg>
}

// Marks the price that's being looked at. One that was typed may be off the chart.
pub view Marker(at: Point) {
  (x, y) = at

  if x <= 100.0 {
    <div class="rule" style.left="{x}%"></div>
    if 0.0 <= y <= 100.0 { <div class="dot" style.left="{x}%" style.top="{y}%"></div> }
  }
}
