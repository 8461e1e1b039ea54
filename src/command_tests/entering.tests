// Entering, listing and removing rolls and orders.
import server/scenarios { CommandResult, run_command, write_file }
import ../main { with_shade }
import ./helpers {
  approve_navy, busy_mill, expect_output, expect_refusal, given, navy_warning, started,
}

fn expect_first_output(command: Str, lines: Str) {
  expect run_command(command)
    == CommandResult { stdout: "{lines}\n", stderr: started("shade.json") }
}

test "rolls are entered, listed and removed" with scenarios {
  with_shade(() => {
    expect_first_output("add-roll r2 52.1 -3.25 14 60.5 --fabric twill", "Added roll R2, 60.50 m.")
    given(["add-roll R1 50 0 0 40", "add-roll R3 50 0 0 10"])
    expect_output("remove-roll r3", "Removed roll R3.")
    expect_output(
      "rolls",
      """
        Roll  Fabric     L*     a*     b*  Meters
        R1    -       50.00   0.00   0.00   40.00
        R2    TWILL   52.10  -3.25  14.00   60.50
        Free: 2 rolls, 100.50 m
        """,
    )
    expect_refusal("add-roll r1 50 0 0 40", "roll R1 has been entered already")
    expect_refusal("remove-roll R3", "there's no roll R3")
  })
}

test "orders are entered, listed and canceled" with scenarios {
  with_shade(() => {
    expect_first_output(
      approve_navy,
      "Acme approved navy: L* 50.00, a* 0.00, b* 0.00, within 1.00.",
    )
    expect_output("orders", "There are no open orders.")
    expect_output("order a1 ACME Navy 120", "Added order A1, 120.00 m.")
    given(["order A2 Acme navy 5", "order A3 Acme navy 7.5"])
    expect run_command("cancel A1")
      == CommandResult { stdout: "Canceled order A1.\n", stderr: navy_warning("0.00", "20.00") }
    expect_output(
      "orders",
      """
        Order  Customer  Shade  Ordered  At most  Shipped  Picked  To pick
        A2     Acme      navy      5.00        -     0.00    0.00     5.00
        A3     Acme      navy      7.50        -     0.00    0.00     7.50
        """,
    )
    expect_refusal("order a2 Acme navy 5", "order A2 has been entered already")
    expect_refusal("order A4 Acme red 5", "Acme hasn't approved a sample of red")
    expect_refusal("cancel A1", "there's no order A1")
  })
}

test "an order's limit is its length and a percentage more, rounded down" with scenarios {
  with_shade(() => {
    (typed, length, limit) = each(
      ("50 --over 5", "50.00", "52.50"),
      ("33.33 --over 7.5", "33.33", "35.82"),
      ("50 --over 0", "50.00", "50.00"),
      ("50 --over 10", "50.00", "55.00"),
      ("0.01 --over 99.99", "0.01", "0.01"),
      ("1000000 --over 100", "1000000.00", "2000000.00"),
    )
    given([approve_navy])
    expect_output("order A1 Acme navy {typed}", "Added order A1, {length} m, at most {limit} m.")
    expect run_command("orders").stdout.lines()[1].words().list()[3..5] == [length, limit]
  })
}

test "a customer has an account for each shade, and an order's code is used once" with scenarios {
  with_shade(() => {
    given([
      approve_navy,
      "approve Acme red 40 0 0 --tolerance 1",
      "approve Brook navy 50 0 0 --tolerance 1",
    ])
    given(["add-roll R1 50 0.6 0 50", "order A1 Acme navy 50", "pick A1", "ship A1"])
    for account in ["Acme red", "Brook navy"] {
      expect_refusal("order A1 {account} 5", "order A1 has been entered already")
    }

    given(["add-roll R2 40 0 0 50", "order A2 Acme red 50"])
    expect run_command("pick A2").stdout.contains("This is the first delivery.")
  })
}

test "canceling the rest of an order keeps what was shipped" with scenarios {
  with_shade(() => {
    given([approve_navy, "add-roll R1 50 0 0 60", "order A1 Acme navy 100"])
    expect run_command("pick A1").exit_code == 3
    given(["ship A1 --partial", "cancel A1"])
    expect_output("orders", "There are no open orders.")
    expect run_command("history Acme navy").stdout.contains("order A1: 1 roll, 60.00 m")
    expect run_command("{approve_navy} --correct").exit_code == 1
  })
}

test "an order holds its rolls until it's canceled, and then frees them whole" with scenarios {
  with_shade(() => {
    write_file("shade.json", busy_mill)
    expect_refusal(
      "pick A2",
      "ship or release order A1 first, since the next delivery has to match it",
    )
    expect_refusal("remove-roll r5", "roll R5 belongs to order B1")
    expect run_command("cancel A1")
      == CommandResult { stdout: "Canceled order A1.\n", stderr: navy_warning("110.00", "10.00") }
    expect_output(
      "history acme NAVY",
      """
        Acme approved navy: L* 50.00, a* 0.00, b* 0.00, within 1.00.

        2027-01-04, order A1: 1 roll, 60.00 m
        Roll     L*    a*    b*  Meters  From sample  From previous
        R1    50.00  0.60  0.00   60.00         0.60              -

        2027-01-05, order A1: 1 roll, 10.00 m
        Roll     L*    a*    b*  Meters  From sample  From previous
        R2    50.00  0.30  0.40   10.00         0.50           0.50
        """,
    )
    expect_output("cancel B1", "Canceled order B1.")
    expect_output(
      "rolls",
      """
        Roll  Fabric     L*     a*     b*  Meters
        R3    -       50.00  -0.50   0.00   20.00
        R4    TWILL   52.10  -3.25  14.00   60.50
        R5    -       50.00   0.00   0.00  100.00
        Free: 3 rolls, 180.50 m
        """,
    )
  })
}
