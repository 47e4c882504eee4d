// Forecasts from made-up builds, for the tests of the modules that use one.
import ../forecast { Forecast }
import ../growth { Growth }
import ../ledger { Build }
import ../motion { Motion }
import ../pace { Pace }
import ../settings { Settings }
import ../usage { Usage }
import ./helpers { usual }

pub const roomy = Settings { ..usual, max_margin: 8.0 }

// A list with a margin of 1 serves 5 uses, and one with a margin of 4 serves 17.
pub const steady = Pace { speed: 0.25, exponent: 1.0 }

// For each item, a use takes 10 µs and 1 for each pair, and a build 100 µs and 4 for each pair.
pub fn made_up_build(items: Size, margin: F64, pairs_per_item: Size) -> Build {
  Build {
    reason: :moved,
    cutoff: roomy.cutoff,
    margin,
    items,
    list_size: items * pairs_per_item,
    build_time: 1us * items * (100 + 4 * pairs_per_item),
    steps: 5,
    step_time: 5us * items * (10 + pairs_per_item),
  }
}

pub fn forecast_of(settings: Settings, builds: [Build], pace: Pace = steady) -> Forecast {
  var usage = Usage.new()
  for build in builds {
    usage.start_list(Build { ..build, steps: 0, step_time: 0s })
    for _ in 0..build.steps {
      usage.end_step(build.step_time / build.steps, is_pause: false)
    }
  }

  growth = Growth.new(settings.dimensions)
  Forecast.of(usage, Motion { pace }, growth, settings.cutoff) else panic("a step was recorded")
}
