// Which file the records are kept in. The tests of each command are in command_tests/, by subject.
import server/scenarios { CommandResult, read_file, run_command }
import ./command_tests/helpers { given, reads, started, uses_of_a_word }

// Runs the real main on a simulated machine.
pub fn with_shade(scene: fn()) { scenarios.run(main, autostart: false, scene) }

test "--data names another file, and a report needs one" with scenarios {
  with_shade(() => {
    given(["--data other.json add-roll R1 50 0 0 5", "rolls --data other.json"])
    expect run_command("rolls")
      == CommandResult { exit_code: 2, stderr: "shade: \"shade.json\": no such file or folder\n" }
  })
}

test "the first roll in a folder says that it started new records" with scenarios {
  with_shade(() => {
    expect run_command("--data mill.json add-roll R1 50 0 0 60")
      == CommandResult { stdout: "Added roll R1, 60.00 m.\n", stderr: started("mill.json") }
  })
}

test "any command says that it started records just when it did, and names the file as given"
    with scenarios {
  with_shade(() => {
    file = each("shade.json", "././our mill.json")
    option = if file == "shade.json" { "" } else { "--data '{file}'" }
    command = uses_of_a_word[each(0..uses_of_a_word.size)].replace("*", "X")
    for arguments in [command] + reads + ["add-roll R9 50 0 0 5", command] {
      was_missing = read_file(file) is none
      errors = run_command("{option} {arguments}").stderr
      if was_missing and read_file(file) is not none {
        expect errors == started(file)
      } else {
        expect not errors.contains("started")
      }
    }
  })
}
