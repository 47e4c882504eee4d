import ./pace { Pace }
import ./tests/forecasts { forecast_of, made_up_build, roomy, steady }

test "a probe that's costly is made once in seven builds, to each side in turn" {
  // Nothing moves, so the narrowest margin is best, and only a probe above it is within the bounds.
  settings = Settings { ..roomy, min_margin: 1.0 }
  forecast = forecast_of(settings, [made_up_build(1, 1.0, 20)], Pace { ..steady, speed: 0.0 })
  margins = List.filled_by(30, builds => next_margin(forecast, settings, 1.0, builds, :moved))
  expect margins == List.filled_by(30, builds => if builds % 14 == 0 { 1.1 } else { 1.0 })
}
