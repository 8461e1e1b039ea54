// Files that earlier versions of the program saved.
import server/scenarios { read_file, run_command, write_file }
import ../main { with_shade }
import ./helpers {
  approve_navy, expect_output, expect_refusal, first_layout, given, not_a1s_rolls, saved_records,
}

// This was saved before released pieces were kept. R1/1 is to be cut for order A1.
const planned_cut_layout = `{"rolls":{"R1":{"color":{"l":50,"a":0.2,"b":0},"length":450},`
  + `"R1/1":{"color":{"l":50,"a":0.2,"b":0},"length":50}},`
  + `"holders":{"R1/1":{"account":0,"delivery":0},"R1":{"account":0,"delivery":0}},`
  + `"accounts":[{"approval":{"customer":"Acme","shade":"navy",`
  + `"sample":{"l":50,"a":0,"b":0},"tolerance":1},`
  + `"orders":{"A1":{"length":50,"over":5,"is_canceled":false}},`
  + `"deliveries":[{"order":"A1","rolls":{"R1/1":{"color":{"l":50,"a":0.2,"b":0},"length":50}},`
  + `"cut":{"code":"R1","roll":{"color":{"l":50,"a":0.2,"b":0},"length":500},`
  + `"piece_code":"R1/1","piece_length":50}}]}]}`

test "a file from the first release is read, and is saved again as it was" with scenarios {
  with_shade(() => {
    write_file("shade.json", first_layout)
    expect run_command("list A2").stdout
      .contains("previous delivery was on 2027-01-07, for order A1")
    given(["add-roll R3 50 0 0 5", "remove-roll R3"])
    expect read_file("shade.json") == first_layout
  })
}

test "a cut that's planned in an older file counts as an earlier piece" with scenarios {
  with_shade(() => {
    write_file("shade.json", planned_cut_layout)
    expect_output("release A1", "Released the rolls of order A1.")
    expect_output(
      "pick A1",
      """
        Picking list for order A1
        Acme approved navy: L* 50.00, a* 0.00, b* 0.00, within 1.00.
        This is the first delivery.

        Roll     L*    a*    b*  Meters  From sample  From previous
        R1/2  50.00  0.20  0.00   50.00         0.20              -

        Picked: 1 roll, 50.00 m. The order needs 50.00 m.
        CUT: take 50.00 m from roll R1 and label it R1/2. The other 450.00 m stays as R1.
        """,
    )
    expect_refusal(
      "ship A1 R1/1",
      "{not_a1s_rolls}. Given but not picked: R1/1. Picked but not given: R1/2",
    )
  })
}

test "an older file that has two words that look alike loads, and each can be used" with scenarios {
  with_shade(() => {
    given(["approve Kır navy 50 0 0 --tolerance 1", "approve Other navy 60 0 0 --tolerance 1"])
    given(["add-roll I1 50 0 0 5", "add-roll X1 60 0 0 7"])
    write_file("shade.json", saved_records().replace("Other", "Kir").replace("X1", "I\u{307}1"))
    expect run_command("history kır navy").stdout.starts_with("Kır approved navy: L* 50.00")
    expect run_command("history kir navy").stdout.starts_with("Kir approved navy: L* 60.00")
    expect_output("remove-roll İ1", "Removed roll İ1.")
    expect run_command("rolls").stdout.ends_with("Free: 1 roll, 5.00 m\n")
  })
}

test "of two rolls that look alike in an older file, only the picked one ships" with scenarios {
  with_shade(() => {
    given([approve_navy, "add-roll I1 60 0 0 5", "add-roll X1 50 0 0 5", "add-roll R2 50 0 0 5"])
    given(["order A1 Acme navy 10", "pick A1"])
    write_file("shade.json", saved_records().replace("X1", "İ1"))
    other = each("R2", "\u{feff}R2")
    expect_refusal(
      "ship A1 I1 {other}",
      "{not_a1s_rolls}. Given but not picked: I1. Picked but not given: İ1",
    )
    given(["ship A1 İ1 {other}"])
  })
}
