test "a code has one spelling" {
  expect Code.read(" r7 ") == Code("R7")
  expect Code.read("ko\u{308}per") == Code.read("KÖPER")
  expect Code.read(" ") is none
  expect Code.read("R\n7") is none
}

test "an accent, a space or a mark still tells two words apart" {
  (first, second) = each(("Müller", "Muller"), ("Işık", "Isık"), ("R1 1", "R11"), ("R-1", "R1"))
  expect likeness(first) != likeness(second)
}

test "a code that was saved reads back the same" (typed: Text) {
  if Code.read(typed) is some(code) { expect Code.read("{code}") == code }
}

test "a code reads back the same whichever letter is in it" {
  for point in 0..0x20000 {
    char = Char.of(u32(point)) else continue
    if Code.read("r{char}") is some(code) { expect Code.read("{code}") == code }
  }
}

test "a code reads back the same whichever accent follows a letter that has a capital" {
  for point in 0..0x20000 {
    letter = Char.of(u32(point)) else continue
    if not unicode.is_lower(letter) and not unicode.is_upper(letter) { continue }
    for accent in 0x300..0x370 {
      mark = Char.of(u32(accent)) else panic("these are all characters")
      if Code.read("{letter}{mark}") is some(code) { expect Code.read("{code}") == code }
    }
  }
}
