// What may be typed on the command line, where that differs from what the records may hold.
import ./account { Overrun, Percentage }
import ./color { Axis, Color, Lightness, Reading, Tolerance }
import ./names { Code, Name }
import ./rolls { Length, Meters }

// A number with no exponent, and at most two digits after the point. Even zeros count, since 1.500
// is how much of Europe writes 1,500.
pub data TypedNumber<D: Decimal> { value: D }

pub TypedNumber<D: Decimal> is Shown {
  fn text(self) -> Text { @value.text() }
}

pub TypedNumber<D: Decimal> is FromText {
  misfit = "has to be a number with at most 2 decimal places"

  fn read(text: Str) -> TypedNumber<D>? {
    if text.has('e') or text.has('E') { return none }
    if text.cut('.') is (_, some(places)) and places.size > 2 { return none }
    TypedNumber { value: try D.read(text) }
  }
}

pub type TypedLength = TypedNumber<Meters>
  where Length.of(it.value) is not none, "has to be from 0.01 to 1000000 meters"

pub type TypedLightness = TypedNumber<Reading>
  where Lightness.of(it.value) is not none, "has to be from 0 to 100"

pub type TypedAxis = TypedNumber<Reading>
  where Axis.of(it.value) is not none, "has to be from -200 to 200"

pub type TypedTolerance = TypedNumber<Reading>
  where Tolerance.of(it.value) is not none, "has to be from 0 to 100"

pub type TypedOverrun = TypedNumber<Percentage>
  where Overrun.of(it.value) is not none, "has to be from 0 to 100"

pub fn color(l: TypedLightness, a: TypedAxis, b: TypedAxis) -> Color {
  Color { l: l.value, a: a.value, b: b.value }
}

// Pasted text often has these. They can't be seen, and if printed they could reorder a line.
fn without_direction_marks(text: Str) -> Text {
  var kept = ""
  for char in text.chars {
    match char {
      '\u{200e}' | '\u{200f}' | '\u{61c}' | '\u{202a}'..='\u{202e}' | '\u{2066}'..='\u{2069}' => {}
      else => kept.push_char(char)
    }
  }

  kept
}

pub data TypedCode { value: Code }

pub TypedCode is Shown {
  fn text(self) -> Text { Text(@value) }
}

pub TypedCode is FromText {
  misfit = Code.misfit

  fn read(text: Str) -> TypedCode? {
    TypedCode { value: try Code.read(without_direction_marks(text)) }
  }
}

pub data TypedText { value: Text }

pub TypedText is Shown {
  fn text(self) -> Text { @value }
}

pub TypedText is FromText {
  fn read(text: Str) -> TypedText? { TypedText { value: without_direction_marks(text) } }
}

pub type TypedName = TypedText
  where Name.of(it.value) is not none, "can't be blank or have control characters"
