// Picking lists, and their SHORT, PICK AGAIN, LATER and VOID lines.
import server/scenarios { CommandResult, run_command }
import ../main { with_shade }
import ../reports
import ./helpers {
  approve_navy, expect_output, expect_refusal, given, given_a_roll_to_cut, given_a_short_pick,
  void_a1,
}

test "an order is picked, printed again and released" with scenarios {
  with_shade(() => {
    given([
      "{approve_navy} --fabric twill",
      "add-roll R1 50.3 0.4 0 60 --fabric Twill",
      "add-roll R2 49.4 -0.5 0 60 --fabric twill",
      "add-roll R3 50.3 0.3 0 45.5 --fabric twill",
      "add-roll R4 50 0 0 200 --fabric satin",
      "order A1 Acme navy 100",
    ])
    for command in ["pick A1", "list A1"] {
      expect_output(command, """
        Picking list for order A1
        Acme approved navy in TWILL: L* 50.00, a* 0.00, b* 0.00, within 1.00.
        This is the first delivery.

        Roll     L*    a*    b*  Meters  From sample  From previous
        R1    50.30  0.40  0.00   60.00         0.50              -
        R3    50.30  0.30  0.00   45.50         0.43              -

        Picked: 2 rolls, 105.50 m. The order needs 100.00 m.
        These rolls differ from one another by up to 0.10.
        """)
    }

    expect run_command("rolls").stdout.ends_with("Free: 2 rolls, 260.00 m\n")
    expect_refusal("remove-roll R1", "roll R1 belongs to order A1")
    expect_output("release A1", "Released the rolls of order A1.")
    expect run_command("rolls").stdout.ends_with("Free: 4 rolls, 365.50 m\n")
    expect_refusal("list A1", "no rolls are picked for order A1")
  })
}

test "a refusal names the order that's in the way" with scenarios {
  with_shade(() => {
    given([approve_navy, "add-roll R1 50 0 0 60", "order A1 Acme navy 60", "pick A1", "ship A1"])
    given(["add-roll R2 50 0 0 60", "order A2 Acme navy 60", "order A3 Acme navy 60", "pick A2"])
    expect_refusal(
      "pick A3",
      "ship or release order A2 first, since the next delivery has to match it",
    )
    expect_refusal("remove-roll R1", "roll R1 belongs to order A1")
    expect_refusal("remove-roll R2", "roll R2 belongs to order A2")
  })
}

test "a shortage is reported exactly, and a near miss isn't used" with scenarios {
  with_shade(() => {
    given([approve_navy, "add-roll R1 51 0.01 0 500", "order A1 Acme navy 100"])
    empty = run_command("pick A1")
    expect empty.exit_code == 3
    expect empty.stdout.ends_with("""
      No free roll matches. The order needs 100.00 m.
      SHORT: 100.00 m of matching cloth is missing.

      """)

    given(["add-roll R2 51 0 0 60.25", "add-roll R3 49.5 0 0 39.74"])
    short = run_command("pick A1")
    expect short.exit_code == 3
    expect short.stdout.ends_with("""
      Picked: 2 rolls, 99.99 m. The order needs 100.00 m.
      CAUTION: these rolls differ from one another by up to 1.50, which is beyond the tolerance.
      SHORT: 0.01 m of matching cloth is missing.

      """)
  })
}

test "a short order's list says so again when it's printed again" with scenarios {
  with_shade(() => {
    given([approve_navy, "add-roll R1 50 0 0 20", "order A1 Acme navy 50"])
    first = run_command("pick A1").stdout
    expect first.ends_with("SHORT: 30.00 m of matching cloth is missing.\n")
    expect run_command("list A1") == CommandResult { stdout: first }
  })
}

test "a short order's list asks for a new pick once more matching cloth is free" with scenarios {
  with_shade(() => {
    given([approve_navy, "add-roll R1 50 0.6 0 60", "order A1 Acme navy 60", "pick A1", "ship A1"])
    given(["add-roll R2 50 0.9 0 20", "order A2 Acme navy 50"])
    first = run_command("pick A2").stdout

    // R3 is too far from the previous delivery. R4 isn't, though it's far from R2.
    given(["add-roll R3 50 -0.41 0 50"])
    expect run_command("list A2").stdout == first
    given(["add-roll R4 50 -0.4 0 50"])
    expect run_command("list A2").stdout.ends_with("""
      Picked: 1 roll, 20.00 m. The order needs 50.00 m.
      PICK AGAIN: 30.00 m is still to pick, and more matching cloth is free now.

      """)
  })
}

test "a short order is told of a rest that would match it, which is still missing" with scenarios {
  with_shade(() => {
    given_a_roll_to_cut()
    given(["pick A1"])
    expect run_command("pick B1") == CommandResult {
      exit_code: 3,
      stdout: """
        Picking list for order B1
        Brook approved navy: L* 50.00, a* 0.00, b* 0.00, within 1.00.
        This is the first delivery.

        No free roll matches. The order needs 100.00 m.
        LATER: 450.00 m of roll R1 will be free once order A1 ships.
        SHORT: 100.00 m of matching cloth is missing.

        """,
    }

    expect_refusal("list B1", "no rolls are picked for order B1")
    given(["add-roll R2 50 0 0 100"])
    for command in ["pick B1", "list B1"] {
      expect run_command(command).stdout.ends_with("The order needs 100.00 m.\n")
    }
  })
}

test "the rests that would match are sorted, just before SHORT or PICK AGAIN" with scenarios {
  with_shade(() => {
    given([approve_navy, "add-roll R1 50 0.6 0 60", "order A1 Acme navy 60", "pick A1", "ship A1"])

    // R4 is too far from Acme's previous delivery. R3 isn't, though it's far from R5.
    for (number, a) in [(3, "-0.4"), (4, "-0.41"), (2, "0")] {
      given(["approve C{number} navy 50 0 0 --tolerance 1", "add-roll R{number} 50 {a} 0 100"])
      given(["order C{number} C{number} navy {number} --over 0", "pick C{number}"])
    }

    given(["add-roll R5 50 0.9 0 20", "order A2 Acme navy 50"])
    r2_line = "LATER: 98.00 m of roll R2 will be free once order C2 ships.\n"
    r3_line = "LATER: 97.00 m of roll R3 will be free once order C3 ships.\n"
    for command in ["pick A2", "list A2"] {
      expect run_command(command).stdout
        .ends_with("needs 50.00 m.\n{r2_line}{r3_line}{reports.shortage_line(30)}")
    }

    given([each("ship C2", "release C2")])
    expect run_command("list A2").stdout
      .ends_with("needs 50.00 m.\n{r3_line}{reports.pick_again_line(30)}")
  })
}

test "a pick that swaps an order's rolls voids the earlier list" with scenarios {
  with_shade(() => {
    given_a_short_pick()
    given(["add-roll R2 50 -0.2 0 50", "add-roll R3 50 -0.2 0 50"])
    list = """
      Picking list for order A1
      Acme approved navy: L* 50.00, a* 0.00, b* 0.00, within 1.00.
      This is the first delivery.

      Roll     L*     a*    b*  Meters  From sample  From previous
      R2    50.00  -0.20  0.00   50.00         0.20              -
      R3    50.00  -0.20  0.00   50.00         0.20              -

      Picked: 2 rolls, 100.00 m. The order needs 100.00 m.
      These rolls differ from one another by up to 0.00.
      """
    expect_output("pick A1", "{void_a1} Put back: R1.\n{list}")
    for command in ["list A1", "pick A1"] { expect_output(command, list) }
  })
}

test "a short list stands until a roll is added, and then there's nothing to put back"
    with scenarios {
  with_shade(() => {
    given_a_short_pick()
    expect run_command("pick A1").stdout.starts_with("Picking list")
    given(["add-roll R2 50 0.5 0 50"])
    expect run_command("pick A1") == CommandResult {
      exit_code: 3,
      stdout: """
        {void_a1}
        Picking list for order A1
        Acme approved navy: L* 50.00, a* 0.00, b* 0.00, within 1.00.
        This is the first delivery.

        Roll     L*    a*    b*  Meters  From sample  From previous
        R1    50.00  0.90  0.00   30.00         0.90              -
        R2    50.00  0.50  0.00   50.00         0.50              -

        Picked: 2 rolls, 80.00 m. The order needs 100.00 m.
        These rolls differ from one another by up to 0.40.
        SHORT: 20.00 m of matching cloth is missing.

        """,
    }
  })
}

test "the rolls to put back are sorted, and leave out those that stay" with scenarios {
  with_shade(() => {
    given([approve_navy, "order A1 Acme navy 100"])
    given(["add-roll R4 50 0.9 0 10", "add-roll R2 50 0 0 20", "add-roll R1 50 0.9 0 10"])
    expect run_command("pick A1").exit_code == 3
    given(["add-roll R3 50 0 0 80"])
    expect run_command("pick A1").stdout.lines().first() == "{void_a1} Put back: R1, R4."
  })
}

test "a void list doesn't ask to put back the roll that's to be cut" with scenarios {
  with_shade(() => {
    (a, put_back) = each(("0", ""), ("0.9", " Put back: R2."))
    given([approve_navy, "add-roll R1 50 0 0 60", "add-roll R2 50 {a} 0 30"])
    given(["order A1 Acme navy 100 --over 0"])
    expect run_command("pick A1").exit_code == 3
    given(["add-roll R3 50 0 0 {if put_back == "" { 20 } else { 50 }}"])
    list = run_command("pick A1").stdout
    expect list.starts_with("{void_a1}{put_back}\n")
    expect list.ends_with("from roll R1 and label it R1/1. The other 10.00 m stays as R1.\n")
  })
}
