// Saving while several people work at once, and through crashes and power cuts.
import server/scenarios { check_all_or_nothing, check_concurrent }
import ../main { with_shade }
import ./helpers {
  approve_navy, given, given_a_pick_to_amend, given_rivals, given_rivals_for_a_roll, reads,
}

table Rival | arguments: Str {
  pick_a    | "pick A1"
  pick_b    | "pick B1"
  ship      | "ship C1"
  ship_r1   | "ship C1 R1"
  release   | "release C1"
  remove    | "remove-roll R2"
  report    | "orders"
}

test "two commands at once act as if one ran after the other" (first: Rival, second: Rival)
    with scenarios {
  with_shade(() => {
    given_rivals()
    check_concurrent(first.arguments, second.arguments, reads: reads)
  })
}

test "two people can't both enter the same order, approval or roll" with scenarios {
  with_shade(() => {
    given_rivals()
    (first, second) = each(
      ("order X1 A navy 5", "order x1 B navy 7"),
      ("approve D navy 50 0 0 --tolerance 1", "approve d Navy 60 0 0 --tolerance 2"),
      ("add-roll R3 50 0 0 5", "add-roll r3 60 0 0 7"),
    )
    check_concurrent(first, second, reads: reads)
  })
}

test "neither of two first commands is lost when there's no file yet" with scenarios {
  with_shade(() => check_concurrent("add-roll R1 50 0 0 5", "add-roll R2 50 0 0 7", reads: [
    "rolls",
  ]))
}

test "a correction keeps the fabric that it finds, whoever acts at once" with scenarios {
  with_shade(() => {
    given(["{approve_navy} --fabric silk"])
    check_concurrent(
      "approve Acme navy 50 0.1 0 --tolerance 1 --correct",
      "{approve_navy} --correct {each("--fabric twill", "--no-fabric")}",
      reads: ["history Acme navy"],
    )
  })
}

test "a roll is cut for one order at a time, whoever acts at once" with scenarios {
  with_shade(() => {
    given_rivals_for_a_roll()
    first = each("ship A1", "release A1")
    second = each("pick B1", "cancel A1", "add-roll R1/1 50 0 0 5", "remove-roll R1")
    check_concurrent(first, second, reads: ["rolls", "orders", "stock", "list B1"])
  })
}

test "an amendment and another command at once act as if one ran after the other" with scenarios {
  with_shade(() => {
    given_a_pick_to_amend("--over 25")
    if each(true, false) { given(["release A1"]) }
    first = each("amend A1 30", "amend A1 80")
    second = each("amend A1 55", "pick A1", "ship A1", "release A1", "cancel A1")
    check_concurrent(first, second, reads: ["rolls", "orders", "list A1"])
  })
}

test "whatever fails, a command is saved whole or not at all" with scenarios {
  with_shade(() => {
    given_rivals()
    check_all_or_nothing(each("pick A1", "ship C1", "add-roll R3 50 0 0 5"), reads: reads)
  })
}

test "whatever fails, a cut is made or undone whole or not at all" with scenarios {
  with_shade(() => {
    given_rivals_for_a_roll()
    check_all_or_nothing(each("ship A1", "release A1"), reads: ["rolls", "orders", "stock"])
  })
}

test "whatever fails, an amendment is saved whole or not at all" with scenarios {
  with_shade(() => {
    given_a_pick_to_amend("--over 25")
    check_all_or_nothing("amend A1 80", reads: ["orders", "list A1"])
  })
}
