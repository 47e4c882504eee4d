// What a tuner is told once, at the start.

import ./movement { Period }

must only panic explicitly

// Lengths are squared as they're measured. Beyond these, a square could overflow or round to 0.
const shortest = 1e-150
const longest = 1e150

// All lengths are in the same unit as the positions.
pub data Settings {
  // The distance within which a pair matters. A list holds the pairs within cutoff + margin.
  // It's in force until `set_cutoff` gives another.
  cutoff: F64,
  min_margin: F64,
  max_margin: F64,

  // How many directions the items are spread in. For a plane, say 2, and leave z at 0. This says
  // how a list grows with its margin, until the reported sizes show otherwise.
  dimensions: Int = 3,

  // The sides of the box, if space wraps around. Leave a side infinite if that axis doesn't wrap.
  // They're in force until `record_box` reports others.
  period: Period = movement.unbounded,

  // Whether a list that's still right may be given up for a narrower one, when that would pay.
  // Without this, items that come to rest or only vibrate keep any margin that they don't use up.
  may_rebuild_early: Bool = false,
}

pub type BadSetting = cutoff | margins | dimensions | period

BadSetting is Shown {
  fn text(self) -> Text {
    match self {
      :cutoff => "cutoff has to be from 0 to {longest}"
      :margins => "the bounds have to satisfy {shortest} <= min_margin <= max_margin <= {longest}"
      :dimensions => "dimensions has to be 1, 2 or 3"
      :period => "each side of period has to be positive"
    }
  }
}

internal fn is_valid_cutoff(cutoff: F64) -> Bool { 0.0 <= cutoff <= longest }

internal fn Settings.mistake(self) -> BadSetting? {
  if not is_valid_cutoff(@cutoff) { return :cutoff }
  if not (shortest <= @min_margin <= @max_margin <= longest) { return :margins }
  if not (1 <= @dimensions <= 3) { return :dimensions }
  if not (@period.x > 0.0 and @period.y > 0.0 and @period.z > 0.0) { return :period }
  none
}

// With nothing measured yet, this is the margin that's the fewest doublings from either bound.
internal fn Settings.first_margin(self) -> F64 {
  (@min_margin * @max_margin).sqrt().clamp(@min_margin, @max_margin)
}
