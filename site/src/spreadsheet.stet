// Every forecast as a spreadsheet, for the buyer to take to a meeting.
import csv
import ../../share/money { Money }
import ../../src/forecasts { Forecast }

data Line {
  sample: Text,
  currency: Text,
  setup_cost: Money,
  unit_cost: Money,
  audience: Int,
  asked: Int,
  price: Money?,
  sales: Int?,
  profit: Money?,
  breaks_even: Text,
  minimum_order: Int?,
  price_breaks: Text,
  order: Int?,
  order_unit_cost: Money?,
  unsold: Int?,
}

Line is csv.Csv

fn Line.new(forecast: Forecast) -> Line {
  Forecast { sample, costs, best, break_even } = forecast
  Line {
    sample: sample.product.name,
    currency: sample.currency.code,
    setup_cost: costs.setup,
    unit_cost: costs.unit,
    audience: costs.audience,
    asked: sample.demand.asked,
    price: best?.price,
    sales: best?.sales,
    profit: best?.profit,
    breaks_even: break_even.map(range => "{range.low} to {range.high}").join(" and "),
    minimum_order: costs.minimum,
    price_breaks: costs.breaks.map(it => "{it.quantity} at {it.unit}").join(" and "),
    order: best?.order.quantity,
    order_unit_cost: best?.order.unit,
    unsold: best?.order.unsold,
  }
}

pub fn text_of(all_forecasts: [Forecast]) -> Text {
  var sheet = csv.Writer.for_people(',')
  sheet.write_header<Line>()
  for forecast in all_forecasts {
    sheet.write_record(Line(forecast)) catch _ { panic("the header is from the same type") }
  }

  // Excel needs this mark to read the file as UTF-8.
  "\u{feff}{sheet.take_text()}"
}
