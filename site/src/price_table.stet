// The profit at each price that a visitor named, for telling apart peaks that look level.
import fields
import extra/data_table
import ../../share/money { Money }
import ../../src/forecasts { Forecast }
import ./amounts
import ./verdict

// The table sorts by `order`, and draws its text.
data PriceRow { price: Money, buyers: Int, sales: Int, order: Int, order_text: Text, profit: Money }

PriceRow is fields.Fields

fn rows_of(forecast: Forecast) -> List<PriceRow> {
  forecast.sample.demand.steps.map(step => {
    estimate = verdict.estimate_at(forecast, step.price)
    PriceRow {
      price: step.price,
      buyers: step.buyers,
      sales: estimate.sales,
      order: estimate.order.quantity,
      order_text: amounts.order_text(estimate.order, forecast.sample.currency),
      profit: estimate.profit,
    }
  })
}

pub view PriceTable(forecast: Forecast) {
  live currency = forecast.sample.currency
  live asked = forecast.sample.demand.asked
  live best_price = verdict.called_best(forecast)?.price
  live columns = [
    data_table.column("price", "Price"),
    data_table.column("buyers", "Would buy"),
    data_table.column("sales", "Sales"),
    data_table.column("order", "Order", cell_class: "wrap"),
    data_table.column("profit", "Profit"),
  ]
  live table = data_table.table(rows_of(forecast), row => row.price.text(), @columns)

  <data_table.Table table={@table} label="Price by price">
    view cell(row, field) {
      match field {
        "price" => {
          if row.price == @best_price {
            <span class="badge success">"Best"</span> " "
          }
          "{amounts.full(row.price, @currency)}"
        }
        "buyers" => "{row.buyers} of {@asked}"
        "sales" => "{row.sales.with_commas()}"
        "order" => "{row.order_text}"
        else => <span class={amounts.tone(row.profit)}>{amounts.full(row.profit, @currency)}</span>
      }
    }
  </data_table.Table>
  if @table.page_count > 1 { <data_table.Footer table={@table}/> }
}
