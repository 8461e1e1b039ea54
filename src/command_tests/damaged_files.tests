// Files that can't be read, or were edited to break a rule.
import server/scenarios { run_command, write_file }
import ../main { with_shade }
import ./helpers {
  approve_navy, busy_mill, first_layout, given, given_a_roll_to_cut, given_rivals, saved_records,
}

// The command has to reject a file with these contents as damaged, and leave it alone.
fn expect_damaged(contents: Str, command: Str = "orders", reason: Str? = none) {
  write_file("shade.json", contents)
  result = run_command(command)
  prefix = "shade: the data file is damaged: "
  expect result.exit_code == 2 and result.stdout == "" and result.stderr.starts_with(prefix)
  if reason is some(words) { expect result.stderr == "{prefix}{words}\n" }
  expect saved_records() == contents
}

test "a damaged file is reported and left alone" with scenarios {
  with_shade(() => {
    expect_damaged(each("", `{}`, `{"rolls":{"R1":`), each("rolls", "add-roll R2 50 0 0 5"))
  })
}

test "a file that was edited to break a rule is rejected" with scenarios {
  with_shade(() => {
    given_rivals()
    given(["pick A1"])
    (before, after) = each(
      (`"tolerance":1.00`, `"tolerance":0.05`),
      (`"account":2`, `"account":0`),
      (
        `"deliveries":[]`,
        `"deliveries":[{"order":"B1","rolls":{"R1":{"color":{"l":50,"a":0,"b":0},"length":50}}}]`,
      ),
    )
    expect_damaged(saved_records().replace(before, after))
  })
}

test "a file whose deliveries were edited is rejected" with scenarios {
  with_shade(() => {
    (before, after) = each(
      (`"a":0.30`, `"a":-0.41`),  // too far from the previous delivery
      (`"TWILL","sample"`, `"SATIN","sample"`),  // the wrong cloth
      (`,"shipped":"2027-01-07"`, ""),  // two picks at once
      (`"order":"A2"`, `"order":"A3"`),  // no such order
      (`"holders":{`, `"holders":{"R3":{"account":0,"delivery":1},`),  // held for nothing
      (`"R1":{"account":0,"delivery":0},`, ""),  // shipped, and free again
    )
    expect_damaged(first_layout.replace(before, after))
  })
}

test "a file whose tolerance no longer covers a shipment is rejected" with scenarios {
  with_shade(() => {
    (before, after) = (`"tolerance":1},"orders":{"A1"`, `"tolerance":0.5},"orders":{"A1"`)
    expect_damaged(busy_mill.replace(before, after))
  })
}

test "a file that has a customer's shade or an order in two accounts is rejected" with scenarios {
  with_shade(() => {
    given([approve_navy, "add-roll R1 50 0.6 0 60", "order A1 Acme navy 60", "pick A1", "ship A1"])
    given(["approve Brook blue 50 0 0 --tolerance 1", "approve Clay navy 50 0 0 --tolerance 1"])

    // R2 matches the sample, but not what Acme last received.
    given(["add-roll R2 50 -0.6 0 60", "order C1 Clay navy 60"])
    (before, after) =
      each((`"Clay"`, `"Acme"`), (`"Clay"`, `" ACME"`), (`"C1"`, `"A1"`), (`"C1"`, `"a1"`))
    expect_damaged(
      saved_records().replace(before, after),
      each("pick C1", "orders"),
      reason: "has a customer's shade, or an order, in two accounts",
    )
  })
}

test "a file whose cut or limit was edited is rejected" with scenarios {
  with_shade(() => {
    given_a_roll_to_cut()
    given(["pick A1"])
    (before, after) = each(
      (`"length":450.00`, `"length":450.01`),              // more cloth than the roll had
      (`"length":500.00`, `"length":50.00`),               // nothing left over
      (`"piece_length":50.00`, `"piece_length":49.00`),    // not the piece that's promised
      (`,"R1":{"account":0,"delivery":0}`, ""),            // the rest is free too soon
      (`"length":50.00,"over"`, `"length":40.00,"over"`),  // beyond the limit
      (`"over":5.00,`, ""),                                // no limit
    )
    expect_damaged(saved_records().replace(before, after))
  })
}
