// What a refusal says, when a call has several faults.
import slack { Settings, Tuner }
import vectors { vec3 }
import ./helpers { endless, on_line, usual }

fn step_refusal(edit tuner: Tuner, elapsed: Duration) -> Text {
  tuner.record_step(elapsed) catch problem { return "{problem}" }
  "accepted"
}

fn build_refusal(edit tuner: Tuner, xs: [F64], margin: F64, elapsed: Duration) -> Text {
  tuner.record_build(on_line(xs), margin, 100, elapsed) catch problem { return "{problem}" }
  "accepted"
}

fn settings_refusal(settings: Settings) -> Text {
  _ = Tuner.new(settings) catch mistake { return "{mistake}" }
  "accepted"
}

test "a report with several faults is refused for the first" {
  var tuner = Tuner.new(usual)
  expect step_refusal(edit tuner, -1us) == "the elapsed time is negative"
  expect step_refusal(edit tuner, 1ms) == "a step was recorded before the build of its list"

  xs = [0.0, F64.nan()]
  expect build_refusal(edit tuner, xs, 5.0, -1us)
    == "the margin isn't between min_margin and max_margin"
  expect build_refusal(edit tuner, xs, 1.0, -1us) == "the elapsed time is negative"
  expect build_refusal(edit tuner, xs, 1.0, 1ms) == "the position of item 1 isn't finite"
}

test "settings with several faults are refused for the first" {
  period = vec3(0.0, endless, endless)
  var settings = Settings { cutoff: -1.0, min_margin: 0.0, max_margin: 4.0, dimensions: 4, period }
  expect settings_refusal(settings) == "cutoff has to be from 0 to 1e+150"
  settings.cutoff = 2.0
  expect settings_refusal(settings)
    == "the bounds have to satisfy 1e-150 <= min_margin <= max_margin <= 1e+150"
  settings.min_margin = 0.02
  expect settings_refusal(settings) == "dimensions has to be 1, 2 or 3"
  settings.dimensions = 3
  expect settings_refusal(settings) == "each side of period has to be positive"
}
