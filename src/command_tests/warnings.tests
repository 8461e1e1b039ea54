// The stock figures, and the warnings that a regular's cloth is running out.
import server/scenarios { CommandResult, run_command }
import ../main { with_shade }
import ./helpers {
  approve_navy, expect_output, given, given_a_roll_to_cut, given_a_short_pick, navy_warning,
}

fn shared_warning(customer: Str, matching: Str, for_others: Str, shortfall: Str) -> Text {
  "shade: warning: navy for {customer} is running out. {matching} m matches and others may take "
    + "{for_others} m of it, which leaves {shortfall} m too little for their open orders and one more.\n"
}

test "a regular customer's stock is watched, whoever uses it up" with scenarios {
  with_shade(() => {
    given([approve_navy, "approve Brook blue 50 0.5 0 --tolerance 1"])
    for at in 1..=4 { given(["add-roll R{at} 50 0.6 0 50"]) }
    given([
      "order A1 Acme navy 50",
      "pick A1",
      "ship A1",
      "order A2 Acme navy 40",
      "pick A2",
      "ship A2",
    ])

    // This matches Acme's sample but not their last delivery, so it's no use to them.
    given(["add-roll R5 50 -0.6 0 500", "order B1 Brook blue 50"])
    expect run_command("pick B1").stderr == ""
    expect run_command("order A3 Acme navy 10").stderr == navy_warning("50.00", "10.00")
    given(["cancel A3", "cancel B1", "order B2 Brook blue 100"])
    expect run_command("pick B2").stderr == navy_warning("0.00", "50.00")

    // Only `stock` repeats a warning that hasn't changed.
    expect run_command("ship B2").stderr == ""
    expect run_command("stock") == CommandResult {
      stdout: """
        Customer  Shade  Matching  For others  To pick  Usual order  Low by
        Acme      navy       0.00        0.00     0.00        50.00   50.00
        Brook     blue       0.00        0.00     0.00            -       -

        """,
      stderr: navy_warning("0.00", "50.00"),
    }

    given(["add-roll R6 50 0 0 50"])
    expect run_command("stock").stderr == ""
  })
}

test "a usual order is the longest of the last three" with scenarios {
  with_shade(() => {
    given([approve_navy])
    for at, meters in [900, 10, 30, 20] { given(["order A{at} Acme navy {meters}"]) }
    expect run_command("stock").stderr == navy_warning("0.00", "990.00")
  })
}

test "cloth that can't complete a short pick counts only once that has shipped" with scenarios {
  with_shade(() => {
    given([approve_navy, "add-roll R1 50 0.6 0 60", "order A1 Acme navy 60", "pick A1", "ship A1"])
    given(["add-roll R2 50 0.3 0 55", "add-roll R3 50 -0.6 0 60", "order A2 Acme navy 80"])
    expect run_command("pick A2").stderr == navy_warning("0.00", "105.00")
    expect run_command("ship A2 --partial").stderr == navy_warning("60.00", "45.00")
  })
}

test "a short pick of one odd roll doesn't hide the cloth that could replace it" with scenarios {
  with_shade(() => {
    given_a_short_pick()
    given(["order A2 Acme navy 100", "add-roll R2 50 -0.5 0 250", "add-roll R3 50 -0.5 0 250"])
    expect_output(
      "stock",
      """
        Customer  Shade  Matching  For others  To pick  Usual order  Low by
        Acme      navy     500.00        0.00   170.00       100.00       -
        """,
    )
  })
}

test "regulars who all count on the same cloth are all warned" with scenarios {
  with_shade(() => {
    regulars = ["Acme", "Brook", "Cole"]
    for at in 1..=3 { given(["add-roll R{at} 50 0 0 50"]) }
    for customer in regulars {
      given(["approve {customer} navy 50 0 0 --tolerance 1"])
      for at in 1..=2 { given(["order {customer}{at} {customer} navy 50"]) }
    }

    result = run_command("stock")
    expect result.exit_code == 0 and result.stdout == """
      Customer  Shade  Matching  For others  To pick  Usual order  Low by
      Acme      navy     150.00      150.00   100.00        50.00  150.00
      Brook     navy     150.00      150.00   100.00        50.00  150.00
      Cole      navy     150.00      150.00   100.00        50.00  150.00

      """
    expect result.stderr
      == regulars.map(customer => shared_warning(customer, "150.00", "150.00", "150.00")).join("")
  })
}

test "others may take only what they still have to pick, of the rolls that they share"
    with scenarios {
  with_shade(() => {
    for (customer, a) in [("Acme", "0"), ("Brook", "1.5"), ("Cole", "-1.5"), ("Dale", "0")] {
      given(["approve {customer} navy 50 {a} 0 --tolerance 1"])
    }

    given(["add-roll R1 50 0 0 200", "add-roll R2 50 0.75 0 40"])
    given(["add-roll R3 50 -0.75 0 100", "add-roll R4 50 2 0 500"])
    given(["order A1 Acme navy 150", "order A2 Acme navy 70"])

    // These orders aren't Acme's, but each changes Acme's warning.
    expect run_command("order B1 Brook navy 300").stderr
      == shared_warning("Acme", "340.00", "40.00", "70.00")
    warning = shared_warning("Acme", "340.00", "50.00", "80.00")
    expect run_command("order C1 Cole navy 10").stderr == warning
    expect run_command("stock") == CommandResult {
      stdout: """
        Customer  Shade  Matching  For others  To pick  Usual order  Low by
        Acme      navy     340.00       50.00   220.00       150.00   80.00
        Brook     navy     540.00       40.00   300.00            -       -
        Cole      navy     100.00      100.00    10.00            -       -
        Dale      navy     340.00      270.00     0.00            -       -

        """,
      stderr: warning,
    }
  })
}

test "stock counts the rest of a planned cut as if it were free already" with scenarios {
  with_shade(() => {
    given_a_roll_to_cut()
    for command in ["pick A1", "ship A1"] {
      given([command])
      expect_output(
        "stock",
        """
          Customer  Shade  Matching  For others  To pick  Usual order  Low by
          Acme      navy     450.00      100.00     0.00            -       -
          Brook     navy     450.00        0.00   100.00            -       -
          """,
      )
    }
  })
}

test "a regular isn't warned about cloth that's about to come back" with scenarios {
  with_shade(() => {
    given_a_roll_to_cut()
    given(["order B2 Brook navy 175"])
    expect run_command("pick A1").stderr == ""
    expect run_command("order A2 Acme navy 0.01").stderr
      == shared_warning("Brook", "450.00", "0.01", "0.01")
  })
}
