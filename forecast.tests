import ./ledger { Build }
import ./pace { Pace }
import ./tests/helpers { usual }

const roomy = Settings { ..usual, max_margin: 8.0 }

// A list with a margin of 1 serves 5 uses, and one with a margin of 4 serves 17.
const steady = Pace { speed: 0.25, exponent: 1.0 }

// For each item, a use takes 10 µs and 1 for each pair, and a build 100 µs and 4 for each pair.
fn made_up_build(items: Size, margin: F64, pairs_per_item: Size) -> Build {
  Build {
    reason: :moved,
    cutoff: roomy.cutoff,
    margin,
    items,
    list_size: items * pairs_per_item,
    build_time: 1us * items * (100 + 4 * pairs_per_item),
    steps: 5,
    step_time: 5us * items * (10 + pairs_per_item),
  }
}

fn forecast_of(settings: Settings, builds: [Build], pace: Pace = steady) -> Forecast {
  var usage = Usage.new()
  for build in builds {
    usage.start_list(Build { ..build, steps: 0, step_time: 0s })
    for _ in 0..build.steps {
      usage.end_step(build.step_time / build.steps, is_pause: false)
    }
  }

  Forecast.of(settings, usage, Motion { pace }, Growth.new()) else panic("a step was recorded")
}

test "a list's size is scaled from the latest one, by length, area or volume" {
  (dimensions, growth) = each((1, 2.0), (2, 4.0), (3, 8.0))
  builds = [made_up_build(1, 2.0, 99), made_up_build(1, 1.0, 20)]
  forecast = forecast_of(Settings { ..roomy, dimensions }, builds)
  expect forecast.list_size(1.0) == 20.0 and forecast.list_size(4.0) == 20.0 * growth
}

test "a list's size is scaled from the latest one's cutoff to the one in force" {
  forecast = forecast_of(Settings { ..roomy, cutoff: 0.5 }, [made_up_build(1, 1.0, 80)])
  expect forecast.list_size(1.0) == 10.0 and forecast.list_size(2.5) == 80.0
}

test "costs are fitted for one item, however many each build had" {
  builds = [made_up_build(each(1, 7, 1000), 2.0, 50), made_up_build(each(1, 30), 1.0, 20)]
  forecast = forecast_of(roomy, builds)
  expect forecast.use_cost == Line { fixed: 10.0, slope: 1.0 }
  expect forecast.build_cost == Line { fixed: 100.0, slope: 4.0 }
  expect forecast.cost(1.0).is_near(30.0 + 180.0 / 5.0, 1e-9)
  expect forecast.cost(4.0).is_near(170.0 + 740.0 / 17.0, 1e-9)
}

test "a list with no items teaches nothing, and one with no steps only what a build costs" {
  unused = Build { ..made_up_build(3, 2.0, 50), steps: 0, step_time: 0s }
  forecast = forecast_of(roomy, [unused, made_up_build(3, 1.0, 20), made_up_build(0, 4.0, 0)])
  expect forecast.use_cost == Line { fixed: 0.0, slope: 1.5 }
  expect forecast.build_cost == Line { fixed: 100.0, slope: 4.0 }
  expect forecast.list_size(1.0) == 20.0
}

test "if every margin costs the same, the one in use is the cheapest" {
  free = Build { ..made_up_build(1, 1.0, 20), build_time: 0s, step_time: 0s }
  expect forecast_of(roomy, [free]).cheapest_margin(1.0) == 1.0
}

test "a probe that's costly is made once in seven builds, to each side in turn" {
  // Nothing moves, so the narrowest margin is best, and only a probe above it is within the bounds.
  settings = Settings { ..roomy, min_margin: 1.0 }
  forecast = forecast_of(settings, [made_up_build(1, 1.0, 20)], Pace { ..steady, speed: 0.0 })
  margins = List.filled_by(30, builds => forecast.next_margin(1.0, builds, :moved))
  expect margins == List.filled_by(30, builds => if builds % 14 == 0 { 1.1 } else { 1.0 })
}

test "the search passes over no margin that's cheaper than its answer" (speed: u8, start: u8) {
  pace = Pace { speed: F64(speed) / 64.0, exponent: each(0.5, 1.0) }
  forecast = forecast_of(roomy, [made_up_build(1, 2.0, 50), made_up_build(1, 1.0, 20)], pace)
  lowest_cost = forecast.cost(forecast.cheapest_margin(0.02 + F64(start) / 32.0))
  var margin = roomy.min_margin
  while margin < roomy.max_margin {
    expect forecast.cost(margin) >= lowest_cost
    margin *= search_ratio
  }
}
