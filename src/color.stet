// Colors as a spectrophotometer reports them, in CIELAB, and the differences between them. All of
// the arithmetic is in whole hundredths, so rounding never decides whether two colors match.
import json { Json }

// A CIELAB coordinate, or a distance between two colors (ΔE*ab).
pub type Reading = Decimal(2)

pub type Lightness = Reading where 0 <= it <= 100, "has to be from 0 to 100"

// No surface color comes near these bounds, so a reading beyond them is a typing mistake.
pub type Axis = Reading where -200 <= it <= 200, "has to be from -200 to 200"

pub type Tolerance = Reading where 0 <= it <= 100, "has to be from 0 to 100"

pub data Color { l: Lightness, a: Axis, b: Axis }

pub Color is Json

pub Color is Shown {
  fn text(self) -> Text { "L* {@l}, a* {@a}, b* {@b}" }
}

// The square of a difference, in ten-thousandths. It orders colors as the difference does.
pub type Squared = Int where 0 <= it <= 10_000 * 10_000 + 2 * 40_000 * 40_000

pub fn squared_difference(first: Color, second: Color) -> Squared {
  l = first.l.units - second.l.units
  a = first.a.units - second.a.units
  b = first.b.units - second.b.units
  l * l + a * a + b * b
}

spec fn square(n: Int) -> Int { n * n }

// A difference that equals the tolerance is within it.
pub fn is_within(first: Color, second: Color, tolerance: Tolerance) -> Bool {
  claim result
    == (square(first.l.units - second.l.units)
        + square(first.a.units - second.a.units)
        + square(first.b.units - second.b.units)
      <= square(tolerance.units))

  squared_difference(first, second) <= tolerance.units * tolerance.units
}

// Rounds up, so that a difference that's beyond a tolerance is never printed as equal to it.
pub fn difference(first: Color, second: Color) -> Reading {
  claim every tolerance: Tolerance { (result <= tolerance) == is_within(first, second, tolerance) }

  squared = squared_difference(first, second)
  root = squared.isqrt()
  Reading.units(if root * root == squared { root } else { root + 1 })
}

// Returns the largest difference from one of `firsts` to one of `seconds`, or none if either is
// empty.
pub fn largest_difference(firsts: [Color], seconds: [Color]) -> Reading? {
  claim (result is none) == (firsts.is_empty() or seconds.is_empty())
  claim every tolerance: Tolerance {
    if result is some(largest) {
      (largest <= tolerance) == every first in firsts {
        every second in seconds { is_within(first, second, tolerance) }
      }
    }
  }

  firsts
    .filter_map(first => {
      furthest = try seconds.max_by(second => squared_difference(first, second))
      difference(first, furthest)
    })
    .max()
}
