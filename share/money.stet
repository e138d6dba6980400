// Amounts of money, which are exact to the cent.

pub type Money = Decimal(2)

pub type Price = Money where 0.01 <= it <= 100_000, "Enter a price from 0.01 to 100,000."
