// Which typed names and codes are accepted, and which count as the same.
import random
import server/scenarios { CommandResult, read_file, run_command, write_file }
import ../main { with_shade }
import ../reports
import ./helpers {
  approve_navy, expect_output, expect_refusal, given, saved_records, uses_of_a_word,
}

// Replaces each * with the next word, in quotes.
fn fill_in(command: Str, next_word: fn() -> Text) -> Text {
  var typed = ""
  for char in command.chars {
    typed.add(if char == '*' { "'{next_word()}'" } else { "{char}" })
  }

  typed
}

// Letters whose capitals are irregular, the accents that can follow them, and JSON's own marks.
const awkward_chars = "iıİßǰΐᾳς\u{301}\u{307}\u{323}\u{345} \"\\".char_list()

// Each is the one word, as somebody might type or paste it.
const spellings: List<Text> = [
  "Işık İpek",
  "IŞIK İPEK",
  "ışık ipek",
  "Is\u{327}ık I\u{307}pek",
  " Işık  İpek ",
  "Işık\u{a0}İpek",
  "\u{feff}Işık İpek",
  "Işık \u{200b} İ\u{ad}pek",
]

const marks = "\u{200e}\u{200f}\u{61c}\u{202a}\u{202b}\u{202c}\u{202d}\u{202e}\u{2066}\u{2067}\u{2068}\u{2069}".char_list()

fn with_marks(word: Str, edit rng: random.Rng) -> Text {
  var marked = ""
  for piece in word.char_list().map(char => "{char}") + [""] {
    for _ in 0..rng.below(3) { marked.push_char(marks[rng.below(marks.size)]) }
    marked.add(piece)
  }

  marked
}

// These put each * on record.
const first_uses_of_a_word: List<Text> = [
  "add-roll * 50 0 0 5 --fabric *",
  "approve * * 50 0 0 --tolerance 1 --fabric *",
  "approve * * 50 0 0 --tolerance 1 --correct",
  "order * * * 9",
]

test "a code with an accent on a dotless i is entered once, and found again" with scenarios {
  with_shade(() => {
    // Text that's copied from a PDF often has its í in these two pieces.
    code = "Garc\u{131}\u{301}a-1"
    given(["add-roll {code} 50 0 0 5"])
    expect_refusal("add-roll {code} 50 0 0 5", "roll GARCÍA-1 has been entered already")
    expect_output("remove-roll {code}", "Removed roll GARCÍA-1.")
  })
}

test "whatever word is typed, the records load and it names the same thing again" (seed: u32)
    with scenarios {
  with_shade(() => {
    var rng = random.new(seed)
    pieces = List.filled_by(8, _ => "{awkward_chars[rng.below(awkward_chars.size)]}")
    word = "'x{pieces.join("")}'"
    given([
      "add-roll {word} 50 0 0 5 --fabric {word}",
      "approve {word} {word} 50 0 0 --tolerance 1 --fabric {word}",
      "order {word} {word} {word} 5",
    ])
    expect run_command("add-roll {word} 50 0 0 5").exit_code == 1
    given(["pick {word}", "ship {word}", "history {word} {word}"])
  })
}

test "a name that looks like one on record isn't a new customer, with no previous delivery"
    with scenarios {
  with_shade(() => {
    typed = each("'IŞIK LTD'", "'Işık  Ltd'", "'Işık\u{a0}Ltd'", "'\u{feff}Işık Ltd'")
    given(["approve 'Işık Ltd' navy 50 0 0 --tolerance 1", "add-roll R1 50 0.9 0 50"])
    given(["order A1 'Işık Ltd' navy 50", "pick A1", "ship A1", "add-roll R2 50 -0.9 0 50"])
    expect_refusal(
      "approve {typed} navy 50 0 0 --tolerance 1",
      "Işık Ltd has approved navy already. To mend a mistake, add --correct",
    )
    given(["order A2 {typed} navy 50"])
    expect run_command("pick A2").stdout.ends_with(reports.shortage_line(50))
  })
}

test "a code that looks like one on record isn't a new roll or fabric" with scenarios {
  with_shade(() => {
    given(["{approve_navy} --fabric ipek", "add-roll R1 50 0 0 50 --fabric İPEK"])
    expect_refusal("add-roll \u{feff}R1 50 0 0 50", "roll R1 has been entered already")
    given(["order A1 Acme navy 50", "pick A1"])
  })
}

test "how a word on record is typed makes no difference to any command" (seed: u32) with scenarios {
  with_shade(() => {
    var rng = random.new(seed)
    word = "'{spellings[rng.below(spellings.size)]}'"
    given([
      "add-roll {word} 50 0 0 5",
      "approve {word} {word} 50 0 0 --tolerance 1 --fabric {word}",
    ])
    given(["order {word} {word} {word} 9"])
    write_file("plain.json", saved_records())
    for command in uses_of_a_word {
      result = run_command(fill_in(command, () => spellings[rng.below(spellings.size)]))
      plain = run_command("--data plain.json {command.replace("*", word)}")
      expect (result.exit_code, result.stdout) == (plain.exit_code, plain.stdout)
      expect read_file("shade.json") == read_file("plain.json")
    }
  })
}

test "a roll that left can be named in any of its spellings, and counts once" with scenarios {
  with_shade(() => {
    given([approve_navy, "add-roll '{spellings[0]}' 50 0 0 5", "order A1 Acme navy 5", "pick A1"])
    expect_output(
      "ship A1 '{spellings.join("' '")}'",
      "Shipped order A1 to Acme: 1 roll, 5.00 m. The order is complete.",
    )
  })
}

test "a name or a code that's pasted with a direction mark is read without it" with scenarios {
  with_shade(() => {
    given([approve_navy])
    expect run_command("history Acme\u{200e} navy") == run_command("history Acme navy")
    expect_output(
      "order \u{202a}a1\u{202c} Acme\u{200e} \u{200f}navy 1500",
      "Added order A1, 1500.00 m.",
    )
  })
}

test "direction marks make no difference to what any command prints or saves" (seed: u32)
    with scenarios {
  with_shade(() => {
    var rng = random.new(seed)
    given([approve_navy, "--data plain.json {approve_navy}"])
    word = spellings[rng.below(spellings.size)]
    for command in first_uses_of_a_word + uses_of_a_word {
      typed = fill_in(command, () => with_marks(word, edit rng))
      plain = run_command("--data plain.json {command.replace("*", "'{word}'")}")
      expect run_command(typed) == plain
      expect read_file("shade.json") == read_file("plain.json")
    }
  })
}

test "the message for a blank name or code says which it is" with scenarios {
  with_shade(() => {
    (command, subject) = each(
      ("history '' navy", "CUSTOMER:"),
      ("pick ''", "ORDER"),
      ("{approve_navy} --fabric ''", "--fabric"),
    )
    expect run_command(command) == CommandResult {
      exit_code: 2,
      stderr: "shade: {subject} can't be blank or have control characters (see --help)\n",
    }
  })
}

test "a word is rejected if it's blank without its marks, or has a tab or a newline"
    with scenarios {
  with_shade(() => {
    word = each("\u{200e}", "\u{202a} \u{202c}", "A\u{200e}\tB", "A\n\u{200f}")
    for command in uses_of_a_word {
      pieces = command.split('*').list()
      for at in 1..pieces.size {
        typed = "{pieces[..at].join("X")}'{word}'{pieces[at..].join("X")}"
        result = run_command(typed)
        expect result.exit_code == 2 and result.stderr.contains("can't be blank")
      }
    }

    expect read_file("shade.json") is none
  })
}
