import ./fit { Line }
import ./ledger { Build }
import ./settings { Settings }
import ./tests/forecasts { forecast_of, made_up_build, roomy }

test "a list's size is scaled from the latest one, by length, area or volume" {
  (dimensions, growth) = each((1, 2.0), (2, 4.0), (3, 8.0))
  builds = [made_up_build(1, 2.0, 99), made_up_build(1, 1.0, 20)]
  forecast = forecast_of(Settings { ..roomy, dimensions }, builds)
  expect forecast.costs.list_size(1.0) == 20.0 and forecast.costs.list_size(4.0) == 20.0 * growth
}

test "a list's size is scaled from the latest one's cutoff to the one in force" {
  forecast = forecast_of(Settings { ..roomy, cutoff: 0.5 }, [made_up_build(1, 1.0, 80)])
  expect forecast.costs.list_size(1.0) == 10.0 and forecast.costs.list_size(2.5) == 80.0
}

test "costs are fitted for one item, however many each build had" {
  builds = [made_up_build(each(1, 7, 1000), 2.0, 50), made_up_build(each(1, 30), 1.0, 20)]
  forecast = forecast_of(roomy, builds)
  expect forecast.costs.per_use == Line { fixed: 10.0, slope: 1.0 }
  expect forecast.costs.per_build == Line { fixed: 100.0, slope: 4.0 }
  expect forecast.cost(1.0).is_near(30.0 + 180.0 / 5.0, 1e-9)
  expect forecast.cost(4.0).is_near(170.0 + 740.0 / 17.0, 1e-9)
}

test "a list with no items teaches nothing, and one with no steps only what a build costs" {
  unused = Build { ..made_up_build(3, 2.0, 50), steps: 0, step_time: 0s }
  forecast = forecast_of(roomy, [unused, made_up_build(3, 1.0, 20), made_up_build(0, 4.0, 0)])
  expect forecast.costs.per_use == Line { fixed: 0.0, slope: 1.5 }
  expect forecast.costs.per_build == Line { fixed: 100.0, slope: 4.0 }
  expect forecast.costs.list_size(1.0) == 20.0
}
