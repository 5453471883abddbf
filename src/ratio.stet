// School arithmetic on fractions of unlimited integers. Claims are stated in it, and it never runs.

// This means top / bottom, where the bottom is above 0.
pub spec data Ratio { top: Int, bottom: Int }

pub spec fn whole(number: Int) -> Ratio { Ratio { top: number, bottom: 1 } }

pub spec fn Ratio.equals(self, other: Ratio) -> Bool {
  @bottom > 0 and other.bottom > 0 and @top * other.bottom == other.top * @bottom
}

pub spec fn Ratio.plus(self, other: Ratio) -> Ratio {
  Ratio { top: @top * other.bottom + other.top * @bottom, bottom: @bottom * other.bottom }
}

pub spec fn Ratio.times(self, other: Ratio) -> Ratio {
  Ratio { top: @top * other.top, bottom: @bottom * other.bottom }
}

pub spec fn Ratio.negated(self) -> Ratio { Ratio { top: -@top, bottom: @bottom } }

pub spec fn Ratio.reciprocal(self) -> Ratio {
  if @top < 0 {
    Ratio { top: -@bottom, bottom: -@top }
  } else {
    Ratio { top: @bottom, bottom: @top }
  }
}

pub spec fn Ratio.is_below(self, other: Ratio) -> Bool { @top * other.bottom < other.top * @bottom }

// The least whole number that isn't below this.
pub spec fn Ratio.ceiling(self) -> Int {
  if @bottom > 0 { @top.ceil_div(@bottom) } else { 0 }
}

// The nearest whole number of cents, with half a cent going up.
pub spec fn Ratio.cents(self) -> Int {
  if @bottom > 0 { (200 * @top + @bottom).floor_div(2 * @bottom) } else { 0 }
}

// It doesn't matter which terms a value is in when it's compared, or when it's rounded.
pub proof fn compare_alike(a: Ratio, b: Ratio, other: Ratio) {
  require a.equals(b)
  claim a.is_below(other) == b.is_below(other) and other.is_below(a) == other.is_below(b)
}

pub proof fn round_alike(a: Ratio, b: Ratio) {
  require a.equals(b)
  claim a.ceiling() == b.ceiling() and a.cents() == b.cents()

  compare_alike(a, b, whole(a.ceiling()))
  compare_alike(a, b, whole(a.ceiling() - 1))
  compare_alike(a, b, Ratio { top: 2 * a.cents() - 1, bottom: 200 })
  compare_alike(a, b, Ratio { top: 2 * a.cents() + 1, bottom: 200 })
}
