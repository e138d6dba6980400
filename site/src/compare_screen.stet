// The buyer's table of every sample at its best price, for choosing which to make.
import browser
import fields
import icons { Icon }
import extra/data_table
import ../../share/money { Money, Price }
import ../../src/forecasts { Forecast }
import ./amounts
import ./layout { Shell }
import ./spreadsheet
import ./verdict

// The table sorts by `price`, `order` and `profit`, and draws and searches their texts.
data ForecastRow {
  id: Text,
  name: Text,
  place: Text,
  asked: Int,
  price: Price?,
  price_text: Text,
  sales: Int?,
  order: Int?,
  order_text: Text,
  profit: Money?,
  profit_text: Text,
  break_even: Text,
  badge: Text?,
}

ForecastRow is fields.Fields

fn ForecastRow.new(forecast: Forecast) -> ForecastRow {
  Forecast { sample, best, .. } = forecast
  ForecastRow {
    id: sample.id,
    name: sample.product.name,
    place: if sample.is_on_counter { "On" } else { "Off" },
    asked: sample.demand.asked,
    price: best?.price,
    price_text: amounts.price_or_dash(best?.price, sample.currency),
    sales: best?.sales,
    order: best?.order.quantity,
    order_text: best.map(it => amounts.order_text(it.order, sample.currency)) else "–",
    profit: best?.profit,
    profit_text: best.map(it => amounts.full(it.profit, sample.currency)) else "–",
    break_even: if sample.demand.asked == 0 {
      "–"
    } else {
      verdict.break_even_ranges(forecast).join(", ")
    },
    badge: if verdict.caution(forecast) is not none { verdict.needs_more_answers } else { none },
  }
}

view CompareScreen() at "/compare" in Shell {
  live all_forecasts = await Server.forecasts.list()
  live rows = @all_forecasts.map(forecast => ForecastRow(forecast))
  live columns = [
    data_table.column("name", "Sample", cell_class: "wrap", also_shows: ["badge"]),
    data_table.column("place", "Counter", filter: true),
    data_table.column("asked", "Asked"),
    data_table.column("price", "Price", also_shows: ["price_text"]),
    data_table.column("sales", "Sales"),
    data_table.column("order", "Order", also_shows: ["order_text"]),
    data_table.column("profit", "Profit", also_shows: ["profit_text"]),
    data_table.column("break_even", "Breaks even", sortable: false, cell_class: "wrap"),
  ]
  live table = data_table.table(@rows, row => row.id, @columns, default_sort: "-profit")

  <title>"Compare samples"</title>
  <header>
    <hgroup>
      <h1>"Which are worth making?"</h1>
      <p>"Estimates for each sample, at the price where it does best. Staff can't see this."</p>
    </hgroup>
    <button on.click={Files.download(File([spreadsheet.text_of(@all_forecasts)], "forecasts.csv"))}>
      <Icon name={icons.download}/>"Download"
    </button>
  </header>
  <data_table.DataTable table={@table} label="Samples" empty="Add a sample to see it here.">
    view cell(row, field) { <ForecastCell row={row} field={field}/> }
  </data_table.DataTable>
}

view ForecastCell(row: ForecastRow, field: Str) {
  match field {
    "name" => {
      <a class="row-link" href="/samples/{row.id}?tab=profit">{row.name}</a>
      if row.badge is some(label) { " " <span class="badge warning">{label}</span> }
    }
    "place" => "{row.place}"
    "asked" => "{row.asked.with_commas()}"
    "price" => "{row.price_text}"
    "sales" => if row.sales is some(sales) { "{sales.with_commas()}" } else { "–" }
    "order" => "{row.order_text}"
    "profit" => if row.profit is some(profit) {
      <strong class={amounts.tone(profit)}>{row.profit_text}</strong>
    } else {
      "{row.profit_text}"
    }
    else => "{row.break_even}"
  }
}
