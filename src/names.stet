// The words that people type to say which roll, order, fabric, customer or shade they mean.
import unicode

// Identifies a roll, an order or a fabric. It's kept in capitals, so that one roll can't be entered
// as both r7 and R7, and then promised twice.
pub type Code = distinct Text

pub Code is Shown {
  fn text(self) -> Text { Text(self) }
}

pub Code is FromText {
  // Name repeats this, since the message of a `where` can't be a constant.
  misfit = "can't be blank or have control characters"

  fn read(text: Str) -> Code? {
    if not is_printable(text) { return none }

    // A saved code is loaded by this too, so reading it again mustn't change it. A capital may join
    // with an accent that its small letter couldn't.
    Code(unicode.nfc(unicode.upper(unicode.name_key(text))))
  }
}

pub fn sorted_list(codes: Set<Code>) -> Text {
  codes.keys().sorted().map(code => Text(code)).join(", ")
}

// Names a customer or a shade. It's kept as it was typed, so compare two with `is_same_name`.
pub type Name = Text where is_printable(it), "can't be blank or have control characters"

pub fn is_same_name(first: Name, second: Name) -> Bool {
  unicode.name_key(first) == unicode.name_key(second)
}

// Is the same for two words that differ only in case, in invisible characters or in the kind and
// amount of space. Turkish pairs i with İ and ı with I, so those four count as one letter.
pub fn likeness(word: Str) -> Text {
  var visible = ""
  for char in word.chars {
    if not unicode.is_default_ignorable(char) { visible.push_char(char) }
  }

  letters = unicode.nfd(unicode.name_key(visible)).replace("ı", "i").replace("i\u{307}", "i")
  unicode.words(letters).join(" ")
}

fn is_printable(text: Str) -> Bool {
  text.chars.any(char => not char.is_space())
    and text.chars.all(char => not char.is_unsafe_to_print())
}
