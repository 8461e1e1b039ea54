// Correcting an approved sample.
import server/scenarios { read_file, run_command }
import ../main { with_shade }
import ./helpers { approve_navy, expect_output, expect_refusal, given }

test "a sample can be corrected only on purpose, and before it's ordered" with scenarios {
  with_shade(() => {
    wider = "approve acme navy 50 0 0 --tolerance 2"
    given([approve_navy])
    expect_refusal(wider, "acme has approved navy already. To mend a mistake, add --correct")
    given(["{wider} --correct", "order A1 Acme navy 5"])
    expect_refusal(
      "{approve_navy} --correct",
      "a sample and its tolerance can't change once the shade has been ordered",
    )
  })
}

test "a correction replaces all of the sample" with scenarios {
  with_shade(() => {
    given([
      approve_navy,
      "approve Acme navy 24.5 3.1 -18.2 --tolerance 0.8 --fabric twill --correct",
    ])
    expect_output(
      "history Acme navy",
      """
        Acme approved navy in TWILL: L* 24.50, a* 3.10, b* -18.20, within 0.80.
        Nothing has been shipped yet.
        """,
    )
  })
}

test "a correction that names no fabric keeps the one that was approved" with scenarios {
  with_shade(() => {
    given(["{approve_navy} --fabric silk"])
    expect_output(
      "approve Acme navy 50 0.1 0 --tolerance 1 --correct",
      "Acme approved navy in SILK: L* 50.00, a* 0.10, b* 0.00, within 1.00.",
    )
    given(["add-roll R1 50 0.1 0 50", "add-roll R2 50 0.5 0 50 --fabric silk"])
    given(["order A1 Acme navy 50", "pick A1", "ship A1 R2"])
  })
}

test "a correction has the fabric that's asked for, or else the one that it had" with scenarios {
  with_shade(() => {
    (first, had) = each(("", ""), ("--no-fabric", ""), ("--fabric silk", " in SILK"))
    (second, has) = each(("", had), ("--no-fabric", ""), ("--fabric twill", " in TWILL"))
    given(["approve Brook navy 50 0 0 --tolerance 1 --fabric satin", "{approve_navy} {first}"])
    line = "Acme approved navy{has}: L* 50.00, a* 0.20, b* 0.00, within 1.00."
    expect_output("approve Acme navy 50 0.2 0 --tolerance 1 --correct {second}", line)
    expect run_command("history Acme navy").stdout.lines().first() == line
    expect_refusal(
      "approve Acme red 50 0 0 --tolerance 1 --correct {second}",
      "Acme hasn't approved a sample of red",
    )
  })
}

test "--fabric and --no-fabric can't both be given" with scenarios {
  with_shade(() => {
    given([approve_navy])
    before = read_file("shade.json")
    command = each("{approve_navy} --correct", "approve Acme red 40 0 0 --tolerance 1")
    result = run_command("{command} --fabric silk --no-fabric")
    expect result.exit_code == 2 and result.stderr.contains("can't both be given")
    expect read_file("shade.json") == before
  })
}
