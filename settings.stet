// What a tuner is told once, at the start.

must only panic explicitly

// Lengths are squared as they're measured. Beyond these, a square could overflow or round to 0.
const shortest = 1e-150
const longest = 1e150

// All lengths are in the same unit as the positions.
pub data Settings {
  // The distance within which a pair matters. A list holds the pairs within cutoff + margin.
  cutoff: F64,
  min_margin: F64,
  max_margin: F64,

  // How many directions the items are spread in. For a plane, say 2, and leave z at 0.
  dimensions: Int = 3,
}

pub type BadSetting = cutoff | margins | dimensions

BadSetting is Shown {
  fn text(self) -> Text {
    match self {
      :cutoff => "cutoff has to be from 0 to {longest}"
      :margins => "the bounds have to satisfy {shortest} <= min_margin <= max_margin <= {longest}"
      :dimensions => "dimensions has to be 1, 2 or 3"
    }
  }
}

internal fn Settings.mistake(self) -> BadSetting? {
  if not (0.0 <= @cutoff <= longest) { return :cutoff }
  if not (shortest <= @min_margin <= @max_margin <= longest) { return :margins }
  if not (1 <= @dimensions <= 3) { return :dimensions }
  none
}

// With nothing measured yet, this is the margin that's the fewest doublings from either bound.
internal fn Settings.first_margin(self) -> F64 {
  (@min_margin * @max_margin).sqrt().clamp(@min_margin, @max_margin)
}
