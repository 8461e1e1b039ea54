import ./color { Color }

fn roll_of(length: Length) -> Roll {
  Roll { fabric: Code("TWILL"), color: Color { l: 50, a: 0.2, b: -1 }, length }
}

fn rolls_of(lengths: [(Str, Length)]) -> Rolls {
  Map.of(lengths, ((code, length)) => (Code(code), roll_of(length)))
}

test "the longest roll is cut, or of equals the first in sorted order" {
  var chosen = rolls_of([("R9", 12), ("R1", 11.99), ("R10", 12), ("R2", 12)])
  cut = cut_longest(edit chosen, 2.5, taken: Set.of(chosen.keys()))
  expect chosen == rolls_of([("R9", 12), ("R1", 11.99), ("R10/1", 9.5), ("R2", 12)])
  expect cut.code == Code("R10") and cut.rest() == roll_of(2.5)
}

test "a piece gets the lowest number that isn't taken, in any spelling" {
  (other, expected) = each(
    ("I1/2", "I1/1"),
    ("I1/01", "I1/1"),
    ("I1/1/1", "I1/1"),
    ("I1/1", "I1/2"),
    ("İ1/1", "I1/2"),
    ("I1/\u{200b}1", "I1/2"),
  )
  expect piece_code("I1", Set.of([Code("I1"), Code("I1/3"), Code(other)])) == Code(expected)
}

test "a piece's code reads back the same once it's saved" (typed: Text) {
  code = piece_code(Code.read(typed) else return, Set())
  expect Code.read("{code}") == code
}
