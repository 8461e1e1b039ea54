// These tests run whole commands.
import server/scenarios {
  CommandResult, check_all_or_nothing, check_concurrent, read_file, run_command, write_file,
}
import ./command_tests/helpers {
  approve_navy, expect_output, expect_refusal, first_layout, given, given_a_pick_to_amend,
  given_a_roll_to_cut, given_rivals, given_rivals_for_a_roll, not_a1s_rolls, reads, saved_records,
  started, uses_of_a_word,
}

// Runs the real main on a simulated machine.
pub fn with_shade(scene: fn()) { scenarios.run(main, autostart: false, scene) }

// The command has to reject a file with these contents as damaged, and leave it alone.
fn expect_damaged(contents: Str, command: Str = "orders", reason: Str? = none) {
  write_file("shade.json", contents)
  result = run_command(command)
  prefix = "shade: the data file is damaged: "
  expect result.exit_code == 2 and result.stdout == "" and result.stderr.starts_with(prefix)
  if reason is some(words) { expect result.stderr == "{prefix}{words}\n" }
  expect saved_records() == contents
}

test "a damaged file is reported and left alone" with scenarios {
  with_shade(() => {
    expect_damaged(each("", `{}`, `{"rolls":{"R1":`), each("rolls", "add-roll R2 50 0 0 5"))
  })
}

test "--data names another file, and a report needs one" with scenarios {
  with_shade(() => {
    given(["--data other.json add-roll R1 50 0 0 5", "rolls --data other.json"])
    expect run_command("rolls")
      == CommandResult { exit_code: 2, stderr: "shade: \"shade.json\": no such file or folder\n" }
  })
}

test "a correction keeps the fabric that it finds, whoever acts at once" with scenarios {
  with_shade(() => {
    given(["{approve_navy} --fabric silk"])
    check_concurrent(
      "approve Acme navy 50 0.1 0 --tolerance 1 --correct",
      "{approve_navy} --correct {each("--fabric twill", "--no-fabric")}",
      reads: ["history Acme navy"],
    )
  })
}

table Rival | arguments: Str {
  pick_a    | "pick A1"
  pick_b    | "pick B1"
  ship      | "ship C1"
  ship_r1   | "ship C1 R1"
  release   | "release C1"
  remove    | "remove-roll R2"
  report    | "orders"
}

test "two commands at once act as if one ran after the other" (first: Rival, second: Rival)
    with scenarios {
  with_shade(() => {
    given_rivals()
    check_concurrent(first.arguments, second.arguments, reads: reads)
  })
}

test "two people can't both enter the same order, approval or roll" with scenarios {
  with_shade(() => {
    given_rivals()
    (first, second) = each(
      ("order X1 A navy 5", "order x1 B navy 7"),
      ("approve D navy 50 0 0 --tolerance 1", "approve d Navy 60 0 0 --tolerance 2"),
      ("add-roll R3 50 0 0 5", "add-roll r3 60 0 0 7"),
    )
    check_concurrent(first, second, reads: reads)
  })
}

test "neither of two first commands is lost when there's no file yet" with scenarios {
  with_shade(() => check_concurrent("add-roll R1 50 0 0 5", "add-roll R2 50 0 0 7", reads: [
    "rolls",
  ]))
}

test "whatever fails, a command is saved whole or not at all" with scenarios {
  with_shade(() => {
    given_rivals()
    check_all_or_nothing(each("pick A1", "ship C1", "add-roll R3 50 0 0 5"), reads: reads)
  })
}

test "a file that was edited to break a rule is rejected" with scenarios {
  with_shade(() => {
    given_rivals()
    given(["pick A1"])
    (before, after) = each(
      (`"tolerance":1.00`, `"tolerance":0.05`),
      (`"account":2`, `"account":0`),
      (
        `"deliveries":[]`,
        `"deliveries":[{"order":"B1","rolls":{"R1":{"color":{"l":50,"a":0,"b":0},"length":50}}}]`,
      ),
    )
    expect_damaged(saved_records().replace(before, after))
  })
}

test "a file from the first release is read, and is saved again as it was" with scenarios {
  with_shade(() => {
    write_file("shade.json", first_layout)
    expect run_command("list A2").stdout
      .contains("previous delivery was on 2027-01-07, for order A1")
    given(["add-roll R3 50 0 0 5", "remove-roll R3"])
    expect read_file("shade.json") == first_layout
  })
}

test "a file whose deliveries were edited is rejected" with scenarios {
  with_shade(() => {
    (before, after) = each(
      (`"a":0.30`, `"a":-0.41`),  // too far from the previous delivery
      (`"TWILL","sample"`, `"SATIN","sample"`),  // the wrong cloth
      (`,"shipped":"2027-01-07"`, ""),  // two picks at once
      (`"order":"A2"`, `"order":"A3"`),  // no such order
      (`"holders":{`, `"holders":{"R3":{"account":0,"delivery":1},`),  // held for nothing
      (`"R1":{"account":0,"delivery":0},`, ""),  // shipped, and free again
    )
    expect_damaged(first_layout.replace(before, after))
  })
}

test "a file that has a customer's shade or an order in two accounts is rejected" with scenarios {
  with_shade(() => {
    given([approve_navy, "add-roll R1 50 0.6 0 60", "order A1 Acme navy 60", "pick A1", "ship A1"])
    given(["approve Brook blue 50 0 0 --tolerance 1", "approve Clay navy 50 0 0 --tolerance 1"])

    // R2 matches the sample, but not what Acme last received.
    given(["add-roll R2 50 -0.6 0 60", "order C1 Clay navy 60"])
    (before, after) =
      each((`"Clay"`, `"Acme"`), (`"Clay"`, `" ACME"`), (`"C1"`, `"A1"`), (`"C1"`, `"a1"`))
    expect_damaged(
      saved_records().replace(before, after),
      each("pick C1", "orders"),
      reason: "has a customer's shade, or an order, in two accounts",
    )
  })
}

test "an older file that has two words that look alike loads, and each can be used" with scenarios {
  with_shade(() => {
    given(["approve Kır navy 50 0 0 --tolerance 1", "approve Other navy 60 0 0 --tolerance 1"])
    given(["add-roll I1 50 0 0 5", "add-roll X1 60 0 0 7"])
    write_file("shade.json", saved_records().replace("Other", "Kir").replace("X1", "I\u{307}1"))
    expect run_command("history kır navy").stdout.starts_with("Kır approved navy: L* 50.00")
    expect run_command("history kir navy").stdout.starts_with("Kir approved navy: L* 60.00")
    expect_output("remove-roll İ1", "Removed roll İ1.")
    expect run_command("rolls").stdout.ends_with("Free: 1 roll, 5.00 m\n")
  })
}

test "of two rolls that look alike in an older file, only the picked one ships" with scenarios {
  with_shade(() => {
    given([approve_navy, "add-roll I1 60 0 0 5", "add-roll X1 50 0 0 5", "add-roll R2 50 0 0 5"])
    given(["order A1 Acme navy 10", "pick A1"])
    write_file("shade.json", saved_records().replace("X1", "İ1"))
    other = each("R2", "\u{feff}R2")
    expect_refusal(
      "ship A1 I1 {other}",
      "{not_a1s_rolls}. Given but not picked: I1. Picked but not given: İ1",
    )
    given(["ship A1 İ1 {other}"])
  })
}

test "the first roll in a folder says that it started new records" with scenarios {
  with_shade(() => {
    expect run_command("--data mill.json add-roll R1 50 0 0 60")
      == CommandResult { stdout: "Added roll R1, 60.00 m.\n", stderr: started("mill.json") }
  })
}

test "any command says that it started records just when it did, and names the file as given"
    with scenarios {
  with_shade(() => {
    file = each("shade.json", "././our mill.json")
    option = if file == "shade.json" { "" } else { "--data '{file}'" }
    command = uses_of_a_word[each(0..uses_of_a_word.size)].replace("*", "X")
    for arguments in [command] + reads + ["add-roll R9 50 0 0 5", command] {
      was_missing = read_file(file) is none
      errors = run_command("{option} {arguments}").stderr
      if was_missing and read_file(file) is not none {
        expect errors == started(file)
      } else {
        expect not errors.contains("started")
      }
    }
  })
}

// This was saved before released pieces were kept. R1/1 is to be cut for order A1.
const planned_cut_layout = `{"rolls":{"R1":{"color":{"l":50,"a":0.2,"b":0},"length":450},`
  + `"R1/1":{"color":{"l":50,"a":0.2,"b":0},"length":50}},`
  + `"holders":{"R1/1":{"account":0,"delivery":0},"R1":{"account":0,"delivery":0}},`
  + `"accounts":[{"approval":{"customer":"Acme","shade":"navy",`
  + `"sample":{"l":50,"a":0,"b":0},"tolerance":1},`
  + `"orders":{"A1":{"length":50,"over":5,"is_canceled":false}},`
  + `"deliveries":[{"order":"A1","rolls":{"R1/1":{"color":{"l":50,"a":0.2,"b":0},"length":50}},`
  + `"cut":{"code":"R1","roll":{"color":{"l":50,"a":0.2,"b":0},"length":500},`
  + `"piece_code":"R1/1","piece_length":50}}]}]}`

test "a cut that's planned in an older file counts as an earlier piece" with scenarios {
  with_shade(() => {
    write_file("shade.json", planned_cut_layout)
    expect_output("release A1", "Released the rolls of order A1.")
    expect_output(
      "pick A1",
      """
        Picking list for order A1
        Acme approved navy: L* 50.00, a* 0.00, b* 0.00, within 1.00.
        This is the first delivery.

        Roll     L*    a*    b*  Meters  From sample  From previous
        R1/2  50.00  0.20  0.00   50.00         0.20              -

        Picked: 1 roll, 50.00 m. The order needs 50.00 m.
        CUT: take 50.00 m from roll R1 and label it R1/2. The other 450.00 m stays as R1.
        """,
    )
    expect_refusal(
      "ship A1 R1/1",
      "{not_a1s_rolls}. Given but not picked: R1/1. Picked but not given: R1/2",
    )
  })
}

test "a file whose cut or limit was edited is rejected" with scenarios {
  with_shade(() => {
    given_a_roll_to_cut()
    given(["pick A1"])
    (before, after) = each(
      (`"length":450.00`, `"length":450.01`),              // more cloth than the roll had
      (`"length":500.00`, `"length":50.00`),               // nothing left over
      (`"piece_length":50.00`, `"piece_length":49.00`),    // not the piece that's promised
      (`,"R1":{"account":0,"delivery":0}`, ""),            // the rest is free too soon
      (`"length":50.00,"over"`, `"length":40.00,"over"`),  // beyond the limit
      (`"over":5.00,`, ""),                                // no limit
    )
    expect_damaged(saved_records().replace(before, after))
  })
}

test "a roll is cut for one order at a time, whoever acts at once" with scenarios {
  with_shade(() => {
    given_rivals_for_a_roll()
    first = each("ship A1", "release A1")
    second = each("pick B1", "cancel A1", "add-roll R1/1 50 0 0 5", "remove-roll R1")
    check_concurrent(first, second, reads: ["rolls", "orders", "stock", "list B1"])
  })
}

test "whatever fails, a cut is made or undone whole or not at all" with scenarios {
  with_shade(() => {
    given_rivals_for_a_roll()
    check_all_or_nothing(each("ship A1", "release A1"), reads: ["rolls", "orders", "stock"])
  })
}

test "an amendment and another command at once act as if one ran after the other" with scenarios {
  with_shade(() => {
    given_a_pick_to_amend("--over 25")
    if each(true, false) { given(["release A1"]) }
    first = each("amend A1 30", "amend A1 80")
    second = each("amend A1 55", "pick A1", "ship A1", "release A1", "cancel A1")
    check_concurrent(first, second, reads: ["rolls", "orders", "list A1"])
  })
}

test "whatever fails, an amendment is saved whole or not at all" with scenarios {
  with_shade(() => {
    given_a_pick_to_amend("--over 25")
    check_all_or_nothing("amend A1 80", reads: ["orders", "list A1"])
  })
}
