// Changing an order's length.
import server/scenarios { CommandResult, run_command }
import ../main { with_shade }
import ./helpers {
  approve_navy, expect_output, expect_refusal, given, given_a_pick_to_amend, given_a_roll_to_cut,
  navy_warning, void_a1,
}

// 60 m of order A1, which is for 100 m and at most 107.50 m, has shipped.
fn given_a_partial_shipment() {
  given([approve_navy, "add-roll R1 50 0.2 0 60", "order A1 Acme navy 100 --over 7.5"])
  expect run_command("pick A1").exit_code == 3
  given(["ship A1 --partial"])
}

test "an order is made longer and shorter, and keeps its rolls" with scenarios {
  with_shade(() => {
    given_a_pick_to_amend()
    expect_output("amend a1 80", "Changed order A1 from 50.00 m to 80.00 m.")
    expect_output(
      "list A1",
      """
        Picking list for order A1
        Acme approved navy: L* 50.00, a* 0.00, b* 0.00, within 1.00.
        This is the first delivery.

        Roll     L*    a*    b*  Meters  From sample  From previous
        R1    50.00  0.20  0.00   60.00         0.20              -

        Picked: 1 roll, 60.00 m. The order needs 80.00 m.
        PICK AGAIN: 20.00 m is still to pick, and more matching cloth is free now.
        """,
    )
    expect_output("amend A1 30", "Changed order A1 from 80.00 m to 30.00 m.")
    expect_output("amend A1 30", "Changed order A1 from 30.00 m to 30.00 m.")
    expect_output("ship A1 R1", "Shipped order A1 to Acme: 1 roll, 60.00 m. The order is complete.")
  })
}

test "an order that outgrows its rolls is short, and keeps them all if it shrinks" with scenarios {
  with_shade(() => {
    given_a_pick_to_amend()
    given(["amend A1 80"])
    expect_refusal(
      "ship A1",
      "order A1 has 20.00 m still to pick. To send what's picked, add --partial",
    )
    expect run_command("pick A1").stdout.starts_with("{void_a1}\n")
    given(["amend A1 0.01"])
    list = run_command("pick A1").stdout
    expect list.starts_with("Picking list")
    expect list.contains("Picked: 2 rolls, 100.00 m. The order needs 0.01 m.")
  })
}

test "a new length counts what has shipped, and keeps the percentage and the place" with scenarios {
  with_shade(() => {
    given_a_partial_shipment()
    given(["add-roll R2 50 0.3 0 150", "order A2 Acme navy 20"])
    for meters in ["60", "59.99"] {
      expect_refusal(
        "amend A1 {meters}",
        "order A1 has to be longer than the 60.00 m that has shipped. To end it, cancel it",
      )
    }

    expect run_command("amend A1 133.33") == CommandResult {
      stdout: "Changed order A1 from 100.00 m to 133.33 m, at most 143.32 m.\n",
      stderr: navy_warning("150.00", "76.66"),
    }

    expect_output(
      "orders",
      """
        Order  Customer  Shade  Ordered  At most  Shipped  Picked  To pick
        A1     Acme      navy    133.33   143.32    60.00    0.00    73.33
        A2     Acme      navy     20.00        -     0.00    0.00    20.00
        """,
    )

    // The warning is the same, so it isn't repeated.
    expect run_command("amend A1 133.33").stderr == ""
    expect_output("amend A1 60.01", "Changed order A1 from 133.33 m to 60.01 m, at most 64.51 m.")
  })
}

test "only an open order can be amended" with scenarios {
  with_shade(() => {
    given_a_partial_shipment()
    given(["add-roll R2 50 0.3 0 40", "order A2 Acme navy 20", "cancel A2"])
    expect_refusal("amend A2 30", "there's no order A2")
    if each(true, false) { given(["pick A1", "ship A1"]) } else { given(["cancel A1"]) }
    expect_refusal("amend A1 {each(10, 200)}", "order A1 has been shipped or canceled")
  })
}

test "a planned cut stops its own order from being amended, and no other" with scenarios {
  with_shade(() => {
    given_a_roll_to_cut()
    given(["order A2 Acme navy 5", "pick A1"])
    list = run_command("list A1")
    for meters in [80, 50, 10] {
      expect_refusal("amend A1 {meters}", "a cut is planned for order A1, so release it first")
    }

    given(["amend A2 7", "amend B1 7"])
    expect run_command("list A1") == list
    given(["release A1"])
    expect_output("amend A1 80", "Changed order A1 from 50.00 m to 80.00 m, at most 84.00 m.")
    expect run_command("pick A1").stdout.ends_with("The other 420.00 m stays as R1.\n")
  })
}

test "an order can't shrink until its rolls are beyond its limit, unless it's released"
    with scenarios {
  with_shade(() => {
    given_a_pick_to_amend("--over 25")
    expect_output("amend A1 48", "Changed order A1 from 50.00 m to 48.00 m, at most 60.00 m.")
    expect_refusal(
      "amend A1 47.99",
      "order A1 could then have at most 59.98 m, but 60.00 m is picked or shipped, so release it first",
    )
    given(["release A1", "amend A1 47.99"])
  })
}

test "a new limit has to hold what has shipped and what's picked together" with scenarios {
  with_shade(() => {
    given_a_partial_shipment()
    given(["add-roll R2 50 0.3 0 40", "pick A1"])
    expect_refusal(
      "amend A1 93.02",
      "order A1 could then have at most 99.99 m, but 100.00 m is picked or shipped, so release it first",
    )
    expect_output("amend A1 93.03", "Changed order A1 from 100.00 m to 93.03 m, at most 100.00 m.")
    expect_output("ship A1", "Shipped order A1 to Acme: 1 roll, 40.00 m. The order is complete.")
  })
}
