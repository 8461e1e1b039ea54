// Cutting a roll to keep an order within its limit, and the codes that pieces get.
import server/scenarios { read_file, run_command, write_file }
import ../main { with_shade }
import ./helpers {
  approve_navy, expect_output, expect_refusal, given, given_a_roll_to_cut, given_rivals_for_a_roll,
  not_a1s_rolls, saved_records,
}

fn expect_piece(order: Str, code: Str) {
  expect run_command("pick {order}").stdout.contains(" and label it {code}. ")
}

test "a roll is cut if the order would go beyond its limit, and the piece ships" with scenarios {
  with_shade(() => {
    given_a_roll_to_cut()
    table_rows = """
      Roll     L*    a*    b*  Meters  From sample  From previous
      R1/1  50.00  0.20  0.00   50.00         0.20              -

      """
    for command in ["pick A1", "list A1", "pick A1"] {
      expect_output(command, """
        Picking list for order A1
        Acme approved navy: L* 50.00, a* 0.00, b* 0.00, within 1.00.
        This is the first delivery.

        {table_rows}
        Picked: 1 roll, 50.00 m. The order needs 50.00 m.
        CUT: take 50.00 m from roll R1 and label it R1/1. The other 450.00 m stays as R1.
        """)
    }

    expect_refusal(
      "ship A1 R1",
      "{not_a1s_rolls}. Given but not picked: R1. Picked but not given: R1/1",
    )
    expect_refusal("ship A1 R1 R1/1", "{not_a1s_rolls}. Given but not picked: R1")
    expect_output(each("ship A1", "ship A1 r1/1", "ship A1 R1/\u{200b}1"), """
      Shipped order A1 to Acme: 1 roll, 50.00 m. The order is complete.
      Roll R1 is back in stock with 450.00 m.
      """)
    expect run_command("history Acme navy").stdout.ends_with("1 roll, 50.00 m\n{table_rows}")
    expect run_command("rolls").stdout.ends_with("Free: 1 roll, 450.00 m\n")

    given(["order A2 Acme navy 20 --over 0"])
    expect run_command("pick A2").stdout
      .ends_with("label it R1/2. The other 430.00 m stays as R1.\n")
    given(["ship A2", "remove-roll R1"])
    expect_refusal("add-roll R1/1 50 0 0 5", "roll R1/1 has been entered already")
  })
}

test "a piece is sorted by its own code, and the other rolls go whole" with scenarios {
  with_shade(() => {
    given([approve_navy, "add-roll R3 50 0.1 0 12", "add-roll R2 50 0.3 0 12"])
    given(["add-roll R1 50 0.2 0 11.83", "add-roll R2/1 50 5 0 40"])
    given(["order A1 Acme navy 33.33 --over 7.5"])
    expect_output(
      "pick A1",
      """
        Picking list for order A1
        Acme approved navy: L* 50.00, a* 0.00, b* 0.00, within 1.00.
        This is the first delivery.

        Roll     L*    a*    b*  Meters  From sample  From previous
        R1    50.00  0.20  0.00   11.83         0.20              -
        R2/2  50.00  0.30  0.00    9.50         0.30              -
        R3    50.00  0.10  0.00   12.00         0.10              -

        Picked: 3 rolls, 33.33 m. The order needs 33.33 m.
        These rolls differ from one another by up to 0.20.
        CUT: take 9.50 m from roll R2 and label it R2/2. The other 2.50 m stays as R2.
        """,
    )
  })
}

test "a limit covers all of an order's deliveries, and reaching it needs no cut" with scenarios {
  with_shade(() => {
    (meters, last_line) = each(
      ("22.5", "Picked: 1 roll, 22.50 m. The order needs 20.00 m."),
      ("22.51", "CUT: take 20.00 m from roll R2 and label it R2/1. The other 2.51 m stays as R2."),
    )
    given([approve_navy, "add-roll R1 50 0 0 30", "order A1 Acme navy 50 --over 5"])
    expect run_command("pick A1").exit_code == 3
    given(["ship A1 --partial", "add-roll R2 50 0 0 {meters}"])
    expect run_command("pick A1").stdout.lines().last() == last_line
  })
}

test "a roll that's to be cut is held whole, and is freed whole" with scenarios {
  with_shade(() => {
    given_a_roll_to_cut()
    given(["pick A1"])
    expect run_command("pick B1").exit_code == 3
    expect run_command("rolls").stdout.ends_with("Free: 0 rolls, 0.00 m\n")
    for code in ["R1", "R1/1"] {
      expect_refusal("add-roll \u{feff}{code} 50 0 0 5", "roll {code} has been entered already")
      expect_refusal("remove-roll {code}", "roll {code} belongs to order A1")
    }

    given([each("release A1", "cancel A1")])
    expect run_command("rolls").stdout.ends_with("Free: 1 roll, 500.00 m\n")
    given(["add-roll R1/1 50 0 0 5"])
  })
}

test "a cut that's released leaves no trace in the records but its piece's code" with scenarios {
  with_shade(() => {
    given_a_roll_to_cut()
    write_file("plain.json", saved_records())
    more_rolls = ["add-roll R2 50 0 0 5", "add-roll R3 50 0 0 5"]
    given(["pick A1"] + more_rolls + ["release A1"])
    for command in more_rolls { given(["--data plain.json {command}"]) }
    plain = saved_records("plain.json")
    expect read_file("shade.json") == plain.trim_suffix("}") + `,"released_pieces":["R1/1"]}`
  })
}

test "a piece that's cut from an old list doesn't ship as the new one" with scenarios {
  with_shade(() => {
    given_a_roll_to_cut()
    given(["pick A1", "release A1", "amend A1 80", "pick A1"])
    expect_refusal(
      "ship A1 R1/1",
      "{not_a1s_rolls}. Given but not picked: R1/1. Picked but not given: R1/2",
    )
    given(["ship A1 R1/2"])
  })
}

test "a piece's code isn't given again, whatever becomes of its order or its roll" with scenarios {
  with_shade(() => {
    given_rivals_for_a_roll()
    given([each("release A1", "cancel A1")])
    given(
      each<List<Text>>(
        [],
        ["remove-roll R1", "add-roll R1 50 0 0 300"],
        ["add-roll R1/1 50 0 0 5", "remove-roll R1/1"],
      )
    )
    for code in ["R1/2", "R1/3"] {
      expect_piece("B1", code)
      given(["release B1"])
    }
  })
}

test "nor is it given again if its roll is entered again in another spelling" with scenarios {
  with_shade(() => {
    given([approve_navy, "add-roll İ1 50 0 0 500", "order A1 Acme navy 50 --over 5", "pick A1"])
    given(["release A1", "remove-roll İ1", "add-roll I1 50 0 0 500"])
    expect_piece("A1", "I1/2")
    expect run_command("ship A1 İ1/1").exit_code == 1
  })
}
