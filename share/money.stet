// Amounts of money, which are exact to the cent.

pub type Money = Decimal(2)

pub type Price = Money where 0.01 <= it <= 100_000, "Enter a price from 0.01 to 100,000."

// Each of these has a hundred cents to its unit, as Money does.
pub table Currency | code: Str | symbol: Str | label: Str {
  usd              | "USD"     | "$"         | "US dollars"
  eur              | "EUR"     | "€"         | "Euros"
  gbp              | "GBP"     | "£"         | "Pounds sterling"
  cad              | "CAD"     | "$"         | "Canadian dollars"
  aud              | "AUD"     | "$"         | "Australian dollars"
  chf              | "CHF"     | "CHF"       | "Swiss francs"
}
