import unicode
import ./names { likeness }

test "no invisible character makes a code unreadable, or another code" {
  for point in 0..0x110000 {
    char = Char.of(u32(point)) else continue
    if not unicode.is_default_ignorable(char) { continue }
    expect TypedCode.read("r{char}7") is some(code) and likeness(code.text()) == likeness("R7")
  }
}
