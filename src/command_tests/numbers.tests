// Which typed numbers are accepted.
import random
import server/scenarios { CommandResult, read_file, run_command, write_file }
import ../main { with_shade }
import ./helpers { approve_navy, expect_output, given, given_a_pick_to_amend, saved_records }

// Each # is a number. Every number that a command takes is here.
const uses_of_a_number: List<Text> = [
  "add-roll R2 # 0 0 5",
  "add-roll R2 50 # 0 5",
  "add-roll R2 50 0 # 5",
  "add-roll R2 50 0 0 #",
  "approve Acme red # 0 0 --tolerance 1",
  "approve Acme red 50 # 0 --tolerance 1",
  "approve Acme red 50 0 # --tolerance 1",
  "approve Acme red 50 0 0 --tolerance #",
  "order A2 Acme navy #",
  "order A2 Acme navy 5 --over #",
  "amend A1 #",
]

type Places = Int where 0 <= it <= 5

test "a number beyond its bounds is rejected with a message that gives them" with scenarios {
  with_shade(() => {
    (command, message) = each(
      ("add-roll R1 100.01 0 0 5", "L: has to be from 0 to 100"),
      ("add-roll R1 50 -200.01 0 5", "A: has to be from -200 to 200"),
      ("add-roll R1 50 0 200.01 5", "B: has to be from -200 to 200"),
      ("add-roll R1 50 0 0 1000000.01", "METERS: has to be from 0.01 to 1000000 meters"),
      ("approve Acme navy 50 0 0 --tolerance 100.01", "--tolerance: has to be from 0 to 100"),
      ("order A1 Acme navy 5 --over 100.01", "--over: has to be from 0 to 100"),
    )
    expect run_command(command)
      == CommandResult { exit_code: 2, stderr: "shade: {message} (see --help)\n" }
  })
}

test "a measurement that can't be right is rejected" with scenarios {
  with_shade(() => {
    numbers = each("101 0 0 5", "-1 0 0 5", "50 201 0 5", "50 0 x 5", "50 0 0 0", "50 0 0 1.234")
    expect run_command("add-roll R1 {numbers}").exit_code == 2
    expect read_file("shade.json") is none
  })
}

test "a percentage that can't be right is rejected" with scenarios {
  with_shade(() => {
    given([approve_navy])
    percent = each("-0.01", "100.01", "5.001", "5%", "1e-3", "1e1", "x", "''", "")
    expect run_command("order A1 Acme navy 50 --over {percent}").exit_code == 2
    expect_output("orders", "There are no open orders.")
  })
}

test "a new length is read as an order's is" with scenarios {
  with_shade(() => {
    given_a_pick_to_amend()
    before = read_file("shade.json")
    for meters in ["0", "-5", "1000000.01", "5.001", "1e6", "x", "''", "", "80 --over 5"] {
      expect run_command("amend A1 {meters}").exit_code == 2
      expect read_file("shade.json") == before
    }

    expect_output("amend A1 1000000", "Changed order A1 from 50.00 m to 1000000.00 m.")
    expect run_command("--help").stdout.contains("amend ORDER METERS")
  })
}

test "1.500 isn't taken for a meter and a half" with scenarios {
  with_shade(() => {
    given([approve_navy])
    expect run_command("order A1 Acme navy {each("1.500", "1.501", "1500e-3")}") == CommandResult {
      exit_code: 2,
      stderr: "shade: METERS has to be a number with at most 2 decimal places (see --help)\n",
    }

    expect_output("orders", "There are no open orders.")
  })
}

test "a number is read as it's written, or rejected for an exponent or a third decimal place" (
  seed: u32,
  places: Places,
) with scenarios {
  with_shade(() => {
    var rng = random.new(seed)
    given([approve_navy, "order A1 Acme navy 5"])
    before = saved_records()
    for command in uses_of_a_number {
      whole = 1 + rng.below(9)
      digits = List.filled_by(places, _ => "{rng.below(2) * rng.below(10)}").join("")
      point = if places > 0 or rng.below(2) == 0 { "." } else { "" }
      exponent = ["", "", "", "", "e0", "E1", "e+1", "e-1"][rng.below(8)]
      typed = "{["", "+", "0"][rng.below(3)]}{whole}{point}{digits}{exponent}"

      for file in ["shade.json", "plain.json"] { write_file(file, before) }
      result = run_command(command.replace("#", typed))
      if places <= 2 and exponent == "" {
        given(["--data plain.json {command.replace("#", "{whole}.{digits.pad_end(2, '0')}")}"])
        expect result.exit_code == 0
      } else {
        expect result.exit_code == 2
      }

      expect read_file("shade.json") == read_file("plain.json")
    }
  })
}
