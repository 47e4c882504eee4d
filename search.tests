import ./ledger { Build }
import ./pace { Pace }
import ./tests/forecasts { forecast_of, made_up_build, roomy }

test "if every margin costs the same, the one in use is the cheapest" {
  free = Build { ..made_up_build(1, 1.0, 20), build_time: 0s, step_time: 0s }
  expect cheapest_margin(forecast_of(roomy, [free]), roomy, 1.0) == 1.0
}

test "the search passes over no margin that's cheaper than its answer" (speed: u8, start: u8) {
  pace = Pace { speed: F64(speed) / 64.0, exponent: each(0.5, 1.0) }
  forecast = forecast_of(roomy, [made_up_build(1, 2.0, 50), made_up_build(1, 1.0, 20)], pace)
  lowest_cost = forecast.cost(cheapest_margin(forecast, roomy, 0.02 + F64(start) / 32.0))
  var margin = roomy.min_margin
  while margin < roomy.max_margin {
    expect forecast.cost(margin) >= lowest_cost
    margin *= search_ratio
  }
}
