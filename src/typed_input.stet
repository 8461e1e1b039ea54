// What may be typed on the command line, where that differs from what the records may hold.
import cli
import format { Levels, Reader, Rule }
import ./names { Code }

// An argument that's read as one of the records' types, which has the limits and their messages.
pub data Typed<T> { value: T }

pub Typed<T: Typable> is cli.Cli {
  name_in_shapes = "Typed"  // With a name, cli knows that this is read from a single argument.

  fn get_from<I: Reader of cli.In>(edit input: I, _depth: Levels) -> Typed<T>? {
    Typed { value: try T.read_typed(edit input) }
  }

  fn put_to(self, edit _out: format.Unused, _depth: Levels) {}  // A command line is never written.
}

pub trait Typable: Owned builds {
  // If the argument isn't one of these, it tells `input` why and returns none.
  read_typed<I: Reader>(edit input: I) -> Self? uses nothing
}

every Decimal is Typable {
  fn read_typed<I: Reader>(edit input: I) -> Self? {
    text = try input.text_to_read()
    number = if is_plain_number(text) { Self.read(text) } else { none }
    input.read_or_unfit(number, "has to be a number with at most 2 decimal places")
  }
}

pub Text is Typable {
  fn read_typed<I: Reader>(edit input: I) -> Text? {
    without_direction_marks(try input.text_to_read())
  }
}

pub Code is Typable {
  fn read_typed<I: Reader>(edit input: I) -> Code? {
    code = Code.read(try Text.read_typed(edit input))
    input.read_or_unfit(code, Code.misfit)
  }
}

// A type with a `where`, such as Length or Name, is read as the type beneath it. A value that
// breaks the `where` gets the message that's written there.
every wrapper of Typable is Typable {
  const rules: List<Rule> = Self.facts.rules.map(rule => Rule {
    message: rule.message else panic("a typed value's `where` needs a message"),
    is_own: true,
  })

  fn read_typed<I: Reader>(edit input: I) -> Self? {
    Self { for _<Base> => try Base.read_typed(edit input) } catch unmet {
      input.breaks(rules[unmet.rule])
      return none
    }
  }
}

// It has no exponent, and at most two digits after the point. Even zeros count, since 1.500 is how
// much of Europe writes 1,500.
fn is_plain_number(text: Str) -> Bool {
  (_, places) = text.cut('.')
  not text.has('e') and not text.has('E') and (places?.size else 0) <= 2
}

// Pasted text often has these. They can't be seen, and if printed they could reorder a line.
fn without_direction_marks(text: Str) -> Text {
  var kept = ""
  for char in text.chars {
    match char {
      '\u{200e}' | '\u{200f}' | '\u{61c}' | '\u{202a}'..='\u{202e}' | '\u{2066}'..='\u{2069}' => {}
      else => kept.push_char(char)
    }
  }

  kept
}
