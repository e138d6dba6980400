import ../../share/demand { demand_of }

test "the quick prices are round until visitors have given others" {
  expect quick_prices(demand_of([])) == [5, 8, 10, 12, 15, 20, 25, 30]
  expect quick_prices(demand_of([45, 10, 3.50])) == [3.50, 5, 10, 12, 15, 20, 25, 45]
}

test "a common answer takes the place of a rare one" {
  expect quick_prices(demand_of([1, 2, 3, 4, 5, 6, 7, 8, 9, 9])) == [1, 2, 3, 4, 5, 6, 7, 9]
}

test "a price is surprising at over three times the highest of three or more" {
  expect is_surprising(demand_of([5, 8, 10]), 30.01)
  expect not is_surprising(demand_of([5, 8, 10]), 30)
  expect not is_surprising(demand_of([5, 8], uninterested: 9), 500)
}
