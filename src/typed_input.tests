import unicode
import ./names { likeness }

data OneCode { code: Typed<Code> }

OneCode is cli.Cli { code as "CODE" }

test "no invisible character makes a code unreadable, or another code" {
  for point in 0..0x110000 {
    char = Char.of(u32(point)) else continue
    if not unicode.is_default_ignorable(char) { continue }
    code = cli.parse<OneCode>("shade", ["r{char}7"]).code.value
    expect likeness("{code}") == likeness("R7")
  }
}
