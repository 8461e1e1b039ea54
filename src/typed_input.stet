// What may be typed on the command line, where that differs from what the records may hold.
import ./account { Overrun, Percentage }
import ./color { Axis, Color, Lightness, Reading, Tolerance }
import ./rolls { Length, Meters }

// A number with no exponent, and at most two digits after the point. Even zeros count, since 1.500
// is how much of Europe writes 1,500.
pub data Typed<D: Decimal> { value: D }

pub Typed<D: Decimal> is Shown {
  fn text(self) -> Text { @value.text() }
}

pub Typed<D: Decimal> is FromText {
  misfit = "has to be a number with at most 2 decimal places"

  fn read(text: Str) -> Typed<D>? {
    if text.has('e') or text.has('E') { return none }
    if text.cut('.') is (_, some(places)) and places.size > 2 { return none }
    Typed { value: try D.read(text) }
  }
}

pub type TypedLength = Typed<Meters>
  where Length.of(it.value) is not none, "has to be from 0.01 to 1000000 meters"

pub type TypedLightness = Typed<Reading>
  where Lightness.of(it.value) is not none, "has to be from 0 to 100"

pub type TypedAxis = Typed<Reading>
  where Axis.of(it.value) is not none, "has to be from -200 to 200"

pub type TypedTolerance = Typed<Reading>
  where Tolerance.of(it.value) is not none, "has to be from 0 to 100"

pub type TypedOverrun = Typed<Percentage>
  where Overrun.of(it.value) is not none, "has to be from 0 to 100"

pub fn color(l: TypedLightness, a: TypedAxis, b: TypedAxis) -> Color {
  Color { l: l.value, a: a.value, b: b.value }
}
