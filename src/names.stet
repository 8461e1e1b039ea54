// The words that people type to say which roll, order, fabric, customer or shade they mean.
import unicode

// Identifies a roll, an order or a fabric. It's kept in capitals, so that one roll can't be entered
// as both r7 and R7, and then promised twice.
pub type Code = distinct Text

pub Code is Shown {
  fn text(self) -> Text { Text(self) }
}

pub Code is FromText {
  misfit = "can't be blank or have control characters"

  fn read(text: Str) -> Code? {
    if not is_printable(text) { return none }

    // A saved code is loaded by this too, so reading it again mustn't change it. A capital may join
    // with an accent that its small letter couldn't.
    Code(unicode.nfc(unicode.upper(unicode.name_key(text))))
  }
}

pub fn sorted_list(codes: Set<Code>) -> Text {
  codes.keys().sorted().map(code => Text(code)).join(", ")
}

// Names a customer or a shade. It's kept as it was typed, so compare two with `is_same_name`.
pub type Name = Text where is_printable(it), "can't be blank or have control characters"

pub fn is_same_name(first: Name, second: Name) -> Bool {
  unicode.name_key(first) == unicode.name_key(second)
}

// Is the same for two words that differ only in case, in invisible characters or in the kind and
// amount of space. Turkish pairs i with İ and ı with I, so those four count as one letter.
pub fn likeness(word: Str) -> Text {
  var visible = ""
  for char in word.chars {
    if not unicode.is_default_ignorable(char) { visible.push_char(char) }
  }

  letters = unicode.nfd(unicode.name_key(visible)).replace("ı", "i").replace("i\u{307}", "i")
  unicode.words(letters).join(" ")
}

fn is_printable(text: Str) -> Bool {
  text.chars.any(char => not char.is_space())
    and text.chars.all(char => not char.is_unsafe_to_print())
}

test "a code has one spelling" {
  expect Code.read(" r7 ") == Code("R7")
  expect Code.read("ko\u{308}per") == Code.read("KÖPER")
  expect Code.read(" ") is none
  expect Code.read("R\n7") is none
}

test "an accent, a space or a mark still tells two words apart" {
  (first, second) = each(("Müller", "Muller"), ("Işık", "Isık"), ("R1 1", "R11"), ("R-1", "R1"))
  expect likeness(first) != likeness(second)
}

test "a code that was saved reads back the same" (typed: Text) {
  if Code.read(typed) is some(code) { expect Code.read("{code}") == code }
}

test "a code reads back the same whichever letter is in it" {
  for point in 0..0x20000 {
    char = Char.of(u32(point)) else continue
    if Code.read("r{char}") is some(code) { expect Code.read("{code}") == code }
  }
}

test "a code reads back the same whichever accent follows a letter that has a capital" {
  for point in 0..0x20000 {
    letter = Char.of(u32(point)) else continue
    if not unicode.is_lower(letter) and not unicode.is_upper(letter) { continue }
    for accent in 0x300..0x370 {
      mark = Char.of(u32(accent)) else panic("these are all characters")
      if Code.read("{letter}{mark}") is some(code) { expect Code.read("{code}") == code }
    }
  }
}
