// Confirming a shipment, and the history that it adds to.
import time
import server/scenarios { run_command }
import ../main { with_shade }
import ./helpers {
  approve_navy, expect_output, expect_refusal, given, given_a_short_pick, not_a1s_rolls,
}

test "shipments are saved, and the next pick is measured against the last" with scenarios {
  with_shade(() => {
    date = time.date(Clock.now())
    given([approve_navy, "add-roll R1 50 0.6 0 60", "order A1 Acme navy 100"])
    expect run_command("history Acme navy").stdout.ends_with("Nothing has been shipped yet.\n")
    expect_refusal("ship A1", "no rolls are picked for order A1")
    expect run_command("pick A1").exit_code == 3
    expect_refusal(
      "ship A1",
      "order A1 has 40.00 m still to pick. To send what's picked, add --partial",
    )
    expect_output(
      "ship A1 --partial",
      "Shipped order A1 to Acme: 1 roll, 60.00 m. 40.00 m is still to be sent.",
    )

    given(["add-roll R2 50 -0.41 0 40", "add-roll R3 50 0.9 0 45"])
    expect_output(
      "pick A1",
      """
        Picking list for order A1
        Acme approved navy: L* 50.00, a* 0.00, b* 0.00, within 1.00.
        The previous delivery was on {date}, for order A1.

        Roll     L*    a*    b*  Meters  From sample  From previous
        R3    50.00  0.90  0.00   45.00         0.90           0.30

        Picked: 1 roll, 45.00 m. The order needs 40.00 m.
        """,
    )
    expect_output("ship A1", "Shipped order A1 to Acme: 1 roll, 45.00 m. The order is complete.")
    expect_output(
      "history acme NAVY",
      """
        Acme approved navy: L* 50.00, a* 0.00, b* 0.00, within 1.00.

        {date}, order A1: 1 roll, 60.00 m
        Roll     L*    a*    b*  Meters  From sample  From previous
        R1    50.00  0.60  0.00   60.00         0.60              -

        {date}, order A1: 1 roll, 45.00 m
        Roll     L*    a*    b*  Meters  From sample  From previous
        R3    50.00  0.90  0.00   45.00         0.90           0.30
        """,
    )
    expect_output("orders", "There are no open orders.")
    expect_refusal("add-roll R1 50 0 0 5", "roll R1 has been entered already")
    for command in ["pick", "list", "ship", "release", "cancel"] {
      expect_refusal("{command} A1", "order A1 has been shipped or canceled")
    }
  })
}

test "each delivery is measured from the furthest roll of the one just before it" with scenarios {
  with_shade(() => {
    date = time.date(Clock.now())
    given([approve_navy])
    given(["add-roll R1 50 0.1 0 10", "add-roll R2 50 0.8 0 10", "add-roll R3 50 0.2 0 10"])
    given(["order A1 Acme navy 30", "pick A1", "ship A1"])
    given(["add-roll R4 50 0 0 10", "order A2 Acme navy 10"])
    expect run_command("pick A2").stdout
      .contains("R4    50.00  0.00  0.00   10.00         0.00           0.80\n")
    given(["ship A2", "add-roll R5 50 -0.3 0 10", "order A3 Acme navy 10", "pick A3", "ship A3"])
    expect run_command("history Acme navy").stdout.ends_with("""
      {date}, order A2: 1 roll, 10.00 m
      Roll     L*    a*    b*  Meters  From sample  From previous
      R4    50.00  0.00  0.00   10.00         0.00           0.80

      {date}, order A3: 1 roll, 10.00 m
      Roll     L*     a*    b*  Meters  From sample  From previous
      R5    50.00  -0.30  0.00   10.00         0.30           0.30

      """)
  })
}

test "a shipment has the mill's own date" with scenarios {
  with_shade(() => {
    (zone_rule, ahead) = each(("EAST-14", 14h), ("WEST12", -12h))
    given([approve_navy, "add-roll R1 50 0 0 60", "order A1 Acme navy 60", "pick A1"])
    given(["TZ={zone_rule} ship A1"])
    expect run_command("history Acme navy").stdout
      .contains("{time.date(Clock.now() + ahead)}, order A1")
  })
}

test "rolls that are named ship only if they're exactly the picked ones" with scenarios {
  with_shade(() => {
    given_a_short_pick()
    given(["add-roll R2 50 -0.2 0 50", "add-roll R3 50 -0.2 0 50", "pick A1"])
    for (codes, difference) in [
      ("R1", "Given but not picked: R1. Picked but not given: R2, R3"),
      ("R1 R2 --partial", "Given but not picked: R1. Picked but not given: R3"),
      ("--partial R2 R2", "Picked but not given: R3"),
      ("R3 R2 R1 i9 İ9", "Given but not picked: I9, R1"),
    ] {
      expect_refusal("ship A1 {codes}", "{not_a1s_rolls}. {difference}")
    }

    expect_output(
      "ship A1 r3 R2 R3",
      "Shipped order A1 to Acme: 2 rolls, 100.00 m. The order is complete.",
    )
  })
}

test "the other reasons not to ship come before the wrong rolls" with scenarios {
  with_shade(() => {
    given_a_short_pick()
    given(["order A2 Acme navy 5"])
    expect_refusal("ship A9 R9", "there's no order A9")
    expect_refusal("ship A2 R9", "no rolls are picked for order A2")
    for code in ["R9", "R1"] {
      expect_refusal(
        "ship A1 {code}",
        "order A1 has 70.00 m still to pick. To send what's picked, add --partial",
      )
    }

    given(["ship A1 R1 --partial", "cancel A1"])
    expect_refusal("ship A1 R9", "order A1 has been shipped or canceled")
  })
}
