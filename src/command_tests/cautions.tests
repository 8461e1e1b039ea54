// When a picking list says CAUTION.
import time
import server/scenarios { CommandResult, run_command, write_file }
import ../main { with_shade }
import ./helpers { approve_navy, busy_mill, expect_output, given }

// Order A1, for 101 m, has had 50 m at a* 1, and then a scrap that's just like the sample.
fn given_two_partial_shipments(options: Str = "") {
  given([approve_navy, "order A1 Acme navy 101 {options}"])
  for roll in ["R1 50 1 0 50", "R2 50 0 0 1"] {
    given(["add-roll {roll}"])
    expect run_command("pick A1").exit_code == 3
    given(["ship A1 --partial"])
  }
}

fn sent_caution(difference: Str) -> Text {
  "CAUTION: these rolls differ from those already sent for this order by up to {difference}, "
    + "which is beyond the tolerance."
}

test "there's no caution for rolls that differ by exactly the tolerance" with scenarios {
  with_shade(() => {
    (b, line) = each(
      ("0", "These rolls differ from one another by up to 1.00."),
      (
        "0.01",
        "CAUTION: these rolls differ from one another by up to 1.01, which is beyond the tolerance.",
      ),
    )
    given([
      approve_navy,
      "add-roll R1 50.5 0 0 50",
      "add-roll R2 49.5 0 {b} 50",
      "order A1 Acme navy 100",
    ])
    expect run_command("pick A1").stdout.lines().last() == line
  })
}

test "there's a caution if a pick is far from an earlier part of its order" with scenarios {
  with_shade(() => {
    date = time.date(Clock.now())
    given_two_partial_shipments()
    given(["add-roll R3 50 -1 0 30", "add-roll R4 50 -0.8 0 15"])
    list = """
      Picking list for order A1
      Acme approved navy: L* 50.00, a* 0.00, b* 0.00, within 1.00.
      The previous delivery was on {date}, for order A1.

      Roll     L*     a*    b*  Meters  From sample  From previous
      R3    50.00  -1.00  0.00   30.00         1.00           1.00
      R4    50.00  -0.80  0.00   15.00         0.80           0.80

      Picked: 2 rolls, 45.00 m. The order needs 50.00 m.
      These rolls differ from one another by up to 0.20.
      {sent_caution("2.00")}
      SHORT: 5.00 m of matching cloth is missing.
      """
    expect run_command("pick A1") == CommandResult { exit_code: 3, stdout: "{list}\n" }
    expect_output("list A1", list)
  })
}

test "that caution starts just beyond the tolerance, and only warns" with scenarios {
  with_shade(() => {
    (color, caution) = each(("0 0", ""), ("0 0.01", "{sent_caution("1.01")}\n"))
    given_two_partial_shipments()
    given(["add-roll R3 50 {color} 50"])
    result = run_command("pick A1")
    expect result.exit_code == 0 and result.stdout.ends_with("needs 50.00 m.\n{caution}")
    given(["ship A1 R3"])
  })
}

test "what another order was sent leads to no caution" with scenarios {
  with_shade(() => {
    given_two_partial_shipments()
    given(["add-roll R3 50 -1 0 50", "order A2 Acme navy 50"])
    expect run_command("pick A2").stdout.ends_with("The order needs 50.00 m.\n")
  })
}

test "both cautions come before the LATER and PICK AGAIN lines" with scenarios {
  with_shade(() => {
    given_two_partial_shipments()
    given(["approve Brook navy 50 0 0 --tolerance 1", "add-roll R9 50 0 0 100"])
    given(["order B1 Brook navy 10 --over 0", "pick B1"])
    given(["add-roll R3 50 -1 0 10", "add-roll R4 50 0.5 0 10"])
    expect run_command("pick A1").exit_code == 3
    given(["add-roll R5 50 0 0 5"])
    expect run_command("list A1").stdout.ends_with("""
      Picked: 2 rolls, 20.00 m. The order needs 50.00 m.
      CAUTION: these rolls differ from one another by up to 1.50, which is beyond the tolerance.
      {sent_caution("2.00")}
      LATER: 90.00 m of roll R9 will be free once order B1 ships.
      PICK AGAIN: 30.00 m is still to pick, and more matching cloth is free now.

      """)
  })
}

test "a piece is compared with the earlier parts too, before its CUT line" with scenarios {
  with_shade(() => {
    given_two_partial_shipments("--over 0")
    given(["add-roll R3 50 -1 0 80"])
    expect run_command("pick A1").stdout.ends_with("""
      {sent_caution("2.00")}
      CUT: take 50.00 m from roll R3 and label it R3/1. The other 30.00 m stays as R3.

      """)
  })
}

test "a saved pick's list has its caution, and then its LATER and SHORT lines" with scenarios {
  with_shade(() => {
    write_file("shade.json", busy_mill)
    expect_output(
      "list A1",
      """
        Picking list for order A1
        Acme approved navy: L* 50.00, a* 0.00, b* 0.00, within 1.00.
        The previous delivery was on 2027-01-05, for order A1.

        Roll     L*     a*    b*  Meters  From sample  From previous
        R3    50.00  -0.50  0.00   20.00         0.50           0.90

        Picked: 1 roll, 20.00 m. The order needs 30.00 m.
        {sent_caution("1.10")}
        LATER: 90.00 m of roll R5 will be free once order B1 ships.
        SHORT: 10.00 m of matching cloth is missing.
        """,
    )
  })
}
