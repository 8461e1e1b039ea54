// These tests run whole commands.
import random
import server/scenarios {
  CommandResult, check_all_or_nothing, check_concurrent, read_file, run_command, write_file,
}
import ./command_tests/helpers {
  approve_navy, expect_output, expect_refusal, first_layout, given, given_a_pick_to_amend,
  given_a_roll_to_cut, given_rivals, given_rivals_for_a_roll, not_a1s_rolls, reads, saved_records,
  started, uses_of_a_word,
}

// Runs the real main on a simulated machine.
pub fn with_shade(scene: fn()) { scenarios.run(main, autostart: false, scene) }

// The command has to reject a file with these contents as damaged, and leave it alone.
fn expect_damaged(contents: Str, command: Str = "orders", reason: Str? = none) {
  write_file("shade.json", contents)
  result = run_command(command)
  prefix = "shade: the data file is damaged: "
  expect result.exit_code == 2 and result.stdout == "" and result.stderr.starts_with(prefix)
  if reason is some(words) { expect result.stderr == "{prefix}{words}\n" }
  expect saved_records() == contents
}

// Replaces each * with the next word, in quotes.
fn fill_in(command: Str, next_word: fn() -> Text) -> Text {
  var typed = ""
  for char in command.chars {
    typed.add(if char == '*' { "'{next_word()}'" } else { "{char}" })
  }

  typed
}

test "a measurement that can't be right is rejected" with scenarios {
  with_shade(() => {
    numbers = each("101 0 0 5", "-1 0 0 5", "50 201 0 5", "50 0 x 5", "50 0 0 0", "50 0 0 1.234")
    expect run_command("add-roll R1 {numbers}").exit_code == 2
    expect read_file("shade.json") is none
  })
}

test "a damaged file is reported and left alone" with scenarios {
  with_shade(() => {
    expect_damaged(each("", `{}`, `{"rolls":{"R1":`), each("rolls", "add-roll R2 50 0 0 5"))
  })
}

test "--data names another file, and a report needs one" with scenarios {
  with_shade(() => {
    given(["--data other.json add-roll R1 50 0 0 5", "rolls --data other.json"])
    expect run_command("rolls")
      == CommandResult { exit_code: 2, stderr: "shade: \"shade.json\": no such file or folder\n" }
  })
}

test "a correction keeps the fabric that it finds, whoever acts at once" with scenarios {
  with_shade(() => {
    given(["{approve_navy} --fabric silk"])
    check_concurrent(
      "approve Acme navy 50 0.1 0 --tolerance 1 --correct",
      "{approve_navy} --correct {each("--fabric twill", "--no-fabric")}",
      reads: ["history Acme navy"],
    )
  })
}

table Rival | arguments: Str {
  pick_a    | "pick A1"
  pick_b    | "pick B1"
  ship      | "ship C1"
  ship_r1   | "ship C1 R1"
  release   | "release C1"
  remove    | "remove-roll R2"
  report    | "orders"
}

test "two commands at once act as if one ran after the other" (first: Rival, second: Rival)
    with scenarios {
  with_shade(() => {
    given_rivals()
    check_concurrent(first.arguments, second.arguments, reads: reads)
  })
}

test "two people can't both enter the same order, approval or roll" with scenarios {
  with_shade(() => {
    given_rivals()
    (first, second) = each(
      ("order X1 A navy 5", "order x1 B navy 7"),
      ("approve D navy 50 0 0 --tolerance 1", "approve d Navy 60 0 0 --tolerance 2"),
      ("add-roll R3 50 0 0 5", "add-roll r3 60 0 0 7"),
    )
    check_concurrent(first, second, reads: reads)
  })
}

test "neither of two first commands is lost when there's no file yet" with scenarios {
  with_shade(() => check_concurrent("add-roll R1 50 0 0 5", "add-roll R2 50 0 0 7", reads: [
    "rolls",
  ]))
}

test "whatever fails, a command is saved whole or not at all" with scenarios {
  with_shade(() => {
    given_rivals()
    check_all_or_nothing(each("pick A1", "ship C1", "add-roll R3 50 0 0 5"), reads: reads)
  })
}

test "a file that was edited to break a rule is rejected" with scenarios {
  with_shade(() => {
    given_rivals()
    given(["pick A1"])
    (before, after) = each(
      (`"tolerance":1.00`, `"tolerance":0.05`),
      (`"account":2`, `"account":0`),
      (
        `"deliveries":[]`,
        `"deliveries":[{"order":"B1","rolls":{"R1":{"color":{"l":50,"a":0,"b":0},"length":50}}}]`,
      ),
    )
    expect_damaged(saved_records().replace(before, after))
  })
}

test "a file from the first release is read, and is saved again as it was" with scenarios {
  with_shade(() => {
    write_file("shade.json", first_layout)
    expect run_command("list A2").stdout
      .contains("previous delivery was on 2027-01-07, for order A1")
    given(["add-roll R3 50 0 0 5", "remove-roll R3"])
    expect read_file("shade.json") == first_layout
  })
}

test "a file whose deliveries were edited is rejected" with scenarios {
  with_shade(() => {
    (before, after) = each(
      (`"a":0.30`, `"a":-0.41`),  // too far from the previous delivery
      (`"TWILL","sample"`, `"SATIN","sample"`),  // the wrong cloth
      (`,"shipped":"2027-01-07"`, ""),  // two picks at once
      (`"order":"A2"`, `"order":"A3"`),  // no such order
      (`"holders":{`, `"holders":{"R3":{"account":0,"delivery":1},`),  // held for nothing
      (`"R1":{"account":0,"delivery":0},`, ""),  // shipped, and free again
    )
    expect_damaged(first_layout.replace(before, after))
  })
}

test "a file that has a customer's shade or an order in two accounts is rejected" with scenarios {
  with_shade(() => {
    given([approve_navy, "add-roll R1 50 0.6 0 60", "order A1 Acme navy 60", "pick A1", "ship A1"])
    given(["approve Brook blue 50 0 0 --tolerance 1", "approve Clay navy 50 0 0 --tolerance 1"])

    // R2 matches the sample, but not what Acme last received.
    given(["add-roll R2 50 -0.6 0 60", "order C1 Clay navy 60"])
    (before, after) =
      each((`"Clay"`, `"Acme"`), (`"Clay"`, `" ACME"`), (`"C1"`, `"A1"`), (`"C1"`, `"a1"`))
    expect_damaged(
      saved_records().replace(before, after),
      each("pick C1", "orders"),
      reason: "has a customer's shade, or an order, in two accounts",
    )
  })
}

test "a code with an accent on a dotless i is entered once, and found again" with scenarios {
  with_shade(() => {
    // Text that's copied from a PDF often has its í in these two pieces.
    code = "Garc\u{131}\u{301}a-1"
    given(["add-roll {code} 50 0 0 5"])
    expect_refusal("add-roll {code} 50 0 0 5", "roll GARCÍA-1 has been entered already")
    expect_output("remove-roll {code}", "Removed roll GARCÍA-1.")
  })
}

// Letters whose capitals are irregular, the accents that can follow them, and JSON's own marks.
const awkward_chars = "iıİßǰΐᾳς\u{301}\u{307}\u{323}\u{345} \"\\".char_list()

test "whatever word is typed, the records load and it names the same thing again" (seed: u32)
    with scenarios {
  with_shade(() => {
    var rng = random.new(seed)
    pieces = List.filled_by(8, _ => "{awkward_chars[rng.below(awkward_chars.size)]}")
    word = "'x{pieces.join("")}'"
    given([
      "add-roll {word} 50 0 0 5 --fabric {word}",
      "approve {word} {word} 50 0 0 --tolerance 1 --fabric {word}",
      "order {word} {word} {word} 5",
    ])
    expect run_command("add-roll {word} 50 0 0 5").exit_code == 1
    given(["pick {word}", "ship {word}", "history {word} {word}"])
  })
}

test "a name that looks like one on record isn't a new customer, with no previous delivery"
    with scenarios {
  with_shade(() => {
    typed = each("'IŞIK LTD'", "'Işık  Ltd'", "'Işık\u{a0}Ltd'", "'\u{feff}Işık Ltd'")
    given(["approve 'Işık Ltd' navy 50 0 0 --tolerance 1", "add-roll R1 50 0.9 0 50"])
    given(["order A1 'Işık Ltd' navy 50", "pick A1", "ship A1", "add-roll R2 50 -0.9 0 50"])
    expect_refusal(
      "approve {typed} navy 50 0 0 --tolerance 1",
      "Işık Ltd has approved navy already. To mend a mistake, add --correct",
    )
    given(["order A2 {typed} navy 50"])
    expect run_command("pick A2").stdout.ends_with(reports.shortage_line(50))
  })
}

test "a code that looks like one on record isn't a new roll or fabric" with scenarios {
  with_shade(() => {
    given(["{approve_navy} --fabric ipek", "add-roll R1 50 0 0 50 --fabric İPEK"])
    expect_refusal("add-roll \u{feff}R1 50 0 0 50", "roll R1 has been entered already")
    given(["order A1 Acme navy 50", "pick A1"])
  })
}

// Each is the one word, as somebody might type or paste it.
const spellings: List<Text> = [
  "Işık İpek",
  "IŞIK İPEK",
  "ışık ipek",
  "Is\u{327}ık I\u{307}pek",
  " Işık  İpek ",
  "Işık\u{a0}İpek",
  "\u{feff}Işık İpek",
  "Işık \u{200b} İ\u{ad}pek",
]

test "how a word on record is typed makes no difference to any command" (seed: u32) with scenarios {
  with_shade(() => {
    var rng = random.new(seed)
    word = "'{spellings[rng.below(spellings.size)]}'"
    given([
      "add-roll {word} 50 0 0 5",
      "approve {word} {word} 50 0 0 --tolerance 1 --fabric {word}",
    ])
    given(["order {word} {word} {word} 9"])
    write_file("plain.json", saved_records())
    for command in uses_of_a_word {
      result = run_command(fill_in(command, () => spellings[rng.below(spellings.size)]))
      plain = run_command("--data plain.json {command.replace("*", word)}")
      expect (result.exit_code, result.stdout) == (plain.exit_code, plain.stdout)
      expect read_file("shade.json") == read_file("plain.json")
    }
  })
}

test "a name or a code that's pasted with a direction mark is read without it" with scenarios {
  with_shade(() => {
    given([approve_navy])
    expect run_command("history Acme\u{200e} navy") == run_command("history Acme navy")
    expect_output(
      "order \u{202a}a1\u{202c} Acme\u{200e} \u{200f}navy 1500",
      "Added order A1, 1500.00 m.",
    )
  })
}

const marks = "\u{200e}\u{200f}\u{61c}\u{202a}\u{202b}\u{202c}\u{202d}\u{202e}\u{2066}\u{2067}\u{2068}\u{2069}".char_list()

fn with_marks(word: Str, edit rng: random.Rng) -> Text {
  var marked = ""
  for piece in word.char_list().map(char => "{char}") + [""] {
    for _ in 0..rng.below(3) { marked.push_char(marks[rng.below(marks.size)]) }
    marked.add(piece)
  }

  marked
}

// These put each * on record.
const first_uses_of_a_word: List<Text> = [
  "add-roll * 50 0 0 5 --fabric *",
  "approve * * 50 0 0 --tolerance 1 --fabric *",
  "approve * * 50 0 0 --tolerance 1 --correct",
  "order * * * 9",
]

test "direction marks make no difference to what any command prints or saves" (seed: u32)
    with scenarios {
  with_shade(() => {
    var rng = random.new(seed)
    given([approve_navy, "--data plain.json {approve_navy}"])
    word = spellings[rng.below(spellings.size)]
    for command in first_uses_of_a_word + uses_of_a_word {
      typed = fill_in(command, () => with_marks(word, edit rng))
      plain = run_command("--data plain.json {command.replace("*", "'{word}'")}")
      expect run_command(typed) == plain
      expect read_file("shade.json") == read_file("plain.json")
    }
  })
}

test "a word is rejected if it's blank without its marks, or has a tab or a newline"
    with scenarios {
  with_shade(() => {
    word = each("\u{200e}", "\u{202a} \u{202c}", "A\u{200e}\tB", "A\n\u{200f}")
    for command in uses_of_a_word {
      pieces = command.split('*').list()
      for at in 1..pieces.size {
        typed = "{pieces[..at].join("X")}'{word}'{pieces[at..].join("X")}"
        result = run_command(typed)
        expect result.exit_code == 2 and result.stderr.contains("can't be blank")
      }
    }

    expect read_file("shade.json") is none
  })
}

test "an older file that has two words that look alike loads, and each can be used" with scenarios {
  with_shade(() => {
    given(["approve Kır navy 50 0 0 --tolerance 1", "approve Other navy 60 0 0 --tolerance 1"])
    given(["add-roll I1 50 0 0 5", "add-roll X1 60 0 0 7"])
    write_file("shade.json", saved_records().replace("Other", "Kir").replace("X1", "I\u{307}1"))
    expect run_command("history kır navy").stdout.starts_with("Kır approved navy: L* 50.00")
    expect run_command("history kir navy").stdout.starts_with("Kir approved navy: L* 60.00")
    expect_output("remove-roll İ1", "Removed roll İ1.")
    expect run_command("rolls").stdout.ends_with("Free: 1 roll, 5.00 m\n")
  })
}

test "a roll that left can be named in any of its spellings, and counts once" with scenarios {
  with_shade(() => {
    given([approve_navy, "add-roll '{spellings[0]}' 50 0 0 5", "order A1 Acme navy 5", "pick A1"])
    expect_output(
      "ship A1 '{spellings.join("' '")}'",
      "Shipped order A1 to Acme: 1 roll, 5.00 m. The order is complete.",
    )
  })
}

test "of two rolls that look alike in an older file, only the picked one ships" with scenarios {
  with_shade(() => {
    given([approve_navy, "add-roll I1 60 0 0 5", "add-roll X1 50 0 0 5", "add-roll R2 50 0 0 5"])
    given(["order A1 Acme navy 10", "pick A1"])
    write_file("shade.json", saved_records().replace("X1", "İ1"))
    other = each("R2", "\u{feff}R2")
    expect_refusal(
      "ship A1 I1 {other}",
      "{not_a1s_rolls}. Given but not picked: I1. Picked but not given: İ1",
    )
    given(["ship A1 İ1 {other}"])
  })
}

test "the first roll in a folder says that it started new records" with scenarios {
  with_shade(() => {
    expect run_command("--data mill.json add-roll R1 50 0 0 60")
      == CommandResult { stdout: "Added roll R1, 60.00 m.\n", stderr: started("mill.json") }
  })
}

test "any command says that it started records just when it did, and names the file as given"
    with scenarios {
  with_shade(() => {
    file = each("shade.json", "././our mill.json")
    option = if file == "shade.json" { "" } else { "--data '{file}'" }
    command = uses_of_a_word[each(0..uses_of_a_word.size)].replace("*", "X")
    for arguments in [command] + reads + ["add-roll R9 50 0 0 5", command] {
      was_missing = read_file(file) is none
      errors = run_command("{option} {arguments}").stderr
      if was_missing and read_file(file) is not none {
        expect errors == started(file)
      } else {
        expect not errors.contains("started")
      }
    }
  })
}

test "a percentage that can't be right is rejected" with scenarios {
  with_shade(() => {
    given([approve_navy])
    percent = each("-0.01", "100.01", "5.001", "5%", "1e-3", "1e1", "x", "''", "")
    expect run_command("order A1 Acme navy 50 --over {percent}").exit_code == 2
    expect_output("orders", "There are no open orders.")
  })
}

// This was saved before released pieces were kept. R1/1 is to be cut for order A1.
const planned_cut_layout = `{"rolls":{"R1":{"color":{"l":50,"a":0.2,"b":0},"length":450},`
  + `"R1/1":{"color":{"l":50,"a":0.2,"b":0},"length":50}},`
  + `"holders":{"R1/1":{"account":0,"delivery":0},"R1":{"account":0,"delivery":0}},`
  + `"accounts":[{"approval":{"customer":"Acme","shade":"navy",`
  + `"sample":{"l":50,"a":0,"b":0},"tolerance":1},`
  + `"orders":{"A1":{"length":50,"over":5,"is_canceled":false}},`
  + `"deliveries":[{"order":"A1","rolls":{"R1/1":{"color":{"l":50,"a":0.2,"b":0},"length":50}},`
  + `"cut":{"code":"R1","roll":{"color":{"l":50,"a":0.2,"b":0},"length":500},`
  + `"piece_code":"R1/1","piece_length":50}}]}]}`

test "a cut that's planned in an older file counts as an earlier piece" with scenarios {
  with_shade(() => {
    write_file("shade.json", planned_cut_layout)
    expect_output("release A1", "Released the rolls of order A1.")
    expect_output(
      "pick A1",
      """
        Picking list for order A1
        Acme approved navy: L* 50.00, a* 0.00, b* 0.00, within 1.00.
        This is the first delivery.

        Roll     L*    a*    b*  Meters  From sample  From previous
        R1/2  50.00  0.20  0.00   50.00         0.20              -

        Picked: 1 roll, 50.00 m. The order needs 50.00 m.
        CUT: take 50.00 m from roll R1 and label it R1/2. The other 450.00 m stays as R1.
        """,
    )
    expect_refusal(
      "ship A1 R1/1",
      "{not_a1s_rolls}. Given but not picked: R1/1. Picked but not given: R1/2",
    )
  })
}

test "a file whose cut or limit was edited is rejected" with scenarios {
  with_shade(() => {
    given_a_roll_to_cut()
    given(["pick A1"])
    (before, after) = each(
      (`"length":450.00`, `"length":450.01`),              // more cloth than the roll had
      (`"length":500.00`, `"length":50.00`),               // nothing left over
      (`"piece_length":50.00`, `"piece_length":49.00`),    // not the piece that's promised
      (`,"R1":{"account":0,"delivery":0}`, ""),            // the rest is free too soon
      (`"length":50.00,"over"`, `"length":40.00,"over"`),  // beyond the limit
      (`"over":5.00,`, ""),                                // no limit
    )
    expect_damaged(saved_records().replace(before, after))
  })
}

test "a roll is cut for one order at a time, whoever acts at once" with scenarios {
  with_shade(() => {
    given_rivals_for_a_roll()
    first = each("ship A1", "release A1")
    second = each("pick B1", "cancel A1", "add-roll R1/1 50 0 0 5", "remove-roll R1")
    check_concurrent(first, second, reads: ["rolls", "orders", "stock", "list B1"])
  })
}

test "whatever fails, a cut is made or undone whole or not at all" with scenarios {
  with_shade(() => {
    given_rivals_for_a_roll()
    check_all_or_nothing(each("ship A1", "release A1"), reads: ["rolls", "orders", "stock"])
  })
}

test "a new length is read as an order's is" with scenarios {
  with_shade(() => {
    given_a_pick_to_amend()
    before = read_file("shade.json")
    for meters in ["0", "-5", "1000000.01", "5.001", "1e6", "x", "''", "", "80 --over 5"] {
      expect run_command("amend A1 {meters}").exit_code == 2
      expect read_file("shade.json") == before
    }

    expect_output("amend A1 1000000", "Changed order A1 from 50.00 m to 1000000.00 m.")
    expect run_command("--help").stdout.contains("amend ORDER METERS")
  })
}

test "an amendment and another command at once act as if one ran after the other" with scenarios {
  with_shade(() => {
    given_a_pick_to_amend("--over 25")
    if each(true, false) { given(["release A1"]) }
    first = each("amend A1 30", "amend A1 80")
    second = each("amend A1 55", "pick A1", "ship A1", "release A1", "cancel A1")
    check_concurrent(first, second, reads: ["rolls", "orders", "list A1"])
  })
}

test "whatever fails, an amendment is saved whole or not at all" with scenarios {
  with_shade(() => {
    given_a_pick_to_amend("--over 25")
    check_all_or_nothing("amend A1 80", reads: ["orders", "list A1"])
  })
}

test "1.500 isn't taken for a meter and a half" with scenarios {
  with_shade(() => {
    given([approve_navy])
    expect run_command("order A1 Acme navy {each("1.500", "1.501", "1500e-3")}") == CommandResult {
      exit_code: 2,
      stderr: "shade: METERS has to be a number with at most 2 decimal places (see --help)\n",
    }

    expect_output("orders", "There are no open orders.")
  })
}

// Each # is a number. Every number that a command takes is here.
const uses_of_a_number: List<Text> = [
  "add-roll R2 # 0 0 5",
  "add-roll R2 50 # 0 5",
  "add-roll R2 50 0 # 5",
  "add-roll R2 50 0 0 #",
  "approve Acme red # 0 0 --tolerance 1",
  "approve Acme red 50 # 0 --tolerance 1",
  "approve Acme red 50 0 # --tolerance 1",
  "approve Acme red 50 0 0 --tolerance #",
  "order A2 Acme navy #",
  "order A2 Acme navy 5 --over #",
  "amend A1 #",
]

type Places = Int where 0 <= it <= 5

test "a number is read as it's written, or rejected for an exponent or a third decimal place" (
  seed: u32,
  places: Places,
) with scenarios {
  with_shade(() => {
    var rng = random.new(seed)
    given([approve_navy, "order A1 Acme navy 5"])
    before = saved_records()
    for command in uses_of_a_number {
      whole = 1 + rng.below(9)
      digits = List.filled_by(places, _ => "{rng.below(2) * rng.below(10)}").join("")
      point = if places > 0 or rng.below(2) == 0 { "." } else { "" }
      exponent = ["", "", "", "", "e0", "E1", "e+1", "e-1"][rng.below(8)]
      typed = "{["", "+", "0"][rng.below(3)]}{whole}{point}{digits}{exponent}"

      for file in ["shade.json", "plain.json"] { write_file(file, before) }
      result = run_command(command.replace("#", typed))
      if places <= 2 and exponent == "" {
        given(["--data plain.json {command.replace("#", "{whole}.{digits.pad_end(2, '0')}")}"])
        expect result.exit_code == 0
      } else {
        expect result.exit_code == 2
      }

      expect read_file("shade.json") == read_file("plain.json")
    }
  })
}
