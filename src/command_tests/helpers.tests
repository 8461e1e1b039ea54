// The steps, messages and records that tests on several subjects share.
import server/scenarios { CommandResult, read_file, run_command }

// Runs commands that have to succeed.
pub fn given(commands: [Str]) {
  for command in commands { expect run_command(command).exit_code == 0 }
}

pub fn saved_records(file: Str = "shade.json") -> Text {
  read_file(file) else panic("it was saved")
}

pub fn expect_output(command: Str, lines: Str) {
  expect run_command(command) == CommandResult { stdout: "{lines}\n" }
}

pub fn expect_refusal(command: Str, message: Str) {
  before = read_file("shade.json")
  expect run_command(command) == CommandResult { exit_code: 1, stderr: "shade: {message}\n" }
  expect read_file("shade.json") == before
}

pub fn started(file: Str) -> Text { "shade: started new records in {file}.\n" }

pub fn navy_warning(matching: Str, shortfall: Str) -> Text {
  "shade: warning: navy for Acme is running out. {matching} m matches, "
    + "which is {shortfall} m too little for their open orders and one more.\n"
}

pub const void_a1 = "VOID: the earlier list for order A1 no longer holds."

pub const not_a1s_rolls = "those aren't the rolls that are picked for order A1"

pub const approve_navy = "approve Acme navy 50 0 0 --tolerance 1"

// Order A1, for 100 m, is picked short with R1, which only just matches.
pub fn given_a_short_pick() {
  given([approve_navy, "add-roll R1 50 0.9 0 30", "order A1 Acme navy 100"])
  expect run_command("pick A1").exit_code == 3
}

// Order A1, for 50 m, is picked with R1, which has 60 m. R2, which has 40 m, is free.
pub fn given_a_pick_to_amend(options: Str = "") {
  given([approve_navy, "add-roll R1 50 0.2 0 60", "order A1 Acme navy 50 {options}", "pick A1"])
  given(["add-roll R2 50 0.3 0 40"])
}

// Order A1, for 50 m, is to be cut from R1, which has 500 m. Brook wants 100 m of the same shade.
pub fn given_a_roll_to_cut() {
  given([approve_navy, "approve Brook navy 50 0 0 --tolerance 1", "add-roll R1 50 0.2 0 500"])
  given(["order A1 Acme navy 50 --over 5", "order B1 Brook navy 100"])
}

// One order has a cut planned, and another would need one from the same roll.
pub fn given_rivals_for_a_roll() {
  given_a_roll_to_cut()
  given(["cancel B1", "order B1 Brook navy 100 --over 0", "pick A1"])
}

// Two customers want the one free roll, and a third has a pick that's ready to ship.
pub fn given_rivals() {
  given(["add-roll R1 50 0 0 50", "add-roll R2 50 0.1 0 50"])
  for customer in ["A", "B", "C"] {
    given(["approve {customer} navy 50 0 0 --tolerance 1", "order {customer}1 {customer} navy 50"])
  }

  given(["pick C1"])
}

pub const reads: List<Text> = ["rolls", "orders", "stock", "history C navy"]

// Each * is a word that's on record by then. Every command that takes one is here.
pub const uses_of_a_word: List<Text> = [
  "add-roll * 50 0 0 7",
  "add-roll R2 50 0 0 5 --fabric *",
  "approve * * 50 0 0 --tolerance 1",
  "approve * * 50 0 0 --tolerance 1 --correct",
  "approve Acme navy 50 0 0 --tolerance 1 --fabric *",
  "order * * * 7",
  "order A2 * * 7",
  "amend * 8",
  "pick *",
  "list *",
  "release *",
  "pick *",
  "ship * * --partial",
  "ship * --partial",
  "cancel *",
  "history * *",
  "remove-roll *",
]

// The first release saved this. It has a shipment and a pick.
pub const first_layout =
  `{"rolls":{"R1":{"fabric":"TWILL","color":{"l":50.00,"a":0.60,"b":0.00},"length":60.00},`
    + `"R2":{"fabric":"TWILL","color":{"l":50.00,"a":0.30,"b":0.00},"length":5.50}},`
    + `"holders":{"R1":{"account":0,"delivery":0},"R2":{"account":0,"delivery":1}},`
    + `"accounts":[{"approval":{"customer":"Acme","shade":"navy","fabric":"TWILL",`
    + `"sample":{"l":50.00,"a":0.00,"b":0.00},"tolerance":1.00},`
    + `"orders":{"A1":{"length":60.00,"is_canceled":false},"A2":{"length":5.00,"is_canceled":false}},`
    + `"deliveries":[{"order":"A1","rolls":{"R1":{"fabric":"TWILL",`
    + `"color":{"l":50.00,"a":0.60,"b":0.00},"length":60.00}},"shipped":"2027-01-07"},`
    + `{"order":"A2","rolls":{"R2":{"fabric":"TWILL",`
    + `"color":{"l":50.00,"a":0.30,"b":0.00},"length":5.50}}}]}]}`

// Acme's order A1 has shipped R1 and then R2, and is picked short with R3. Brook's order B1 is to
// get R5/2, after R5/1 was released. R4 is free, and is another fabric.
pub const busy_mill = `{"rolls":{"R1":{"color":{"l":50,"a":0.6,"b":0},"length":60},`
  + `"R2":{"color":{"l":50,"a":0.3,"b":0.4},"length":10},`
  + `"R3":{"color":{"l":50,"a":-0.5,"b":0},"length":20},`
  + `"R4":{"fabric":"TWILL","color":{"l":52.1,"a":-3.25,"b":14},"length":60.5},`
  + `"R5":{"color":{"l":50,"a":0,"b":0},"length":90},`
  + `"R5/2":{"color":{"l":50,"a":0,"b":0},"length":10}},`
  + `"holders":{"R1":{"account":0,"delivery":0},"R2":{"account":0,"delivery":1},`
  + `"R3":{"account":0,"delivery":2},"R5":{"account":1,"delivery":0},`
  + `"R5/2":{"account":1,"delivery":0}},`
  + `"accounts":[{"approval":{"customer":"Acme","shade":"navy",`
  + `"sample":{"l":50,"a":0,"b":0},"tolerance":1},`
  + `"orders":{"A1":{"length":100,"is_canceled":false},"A2":{"length":20,"is_canceled":false}},`
  + `"deliveries":[{"order":"A1","rolls":{"R1":{"color":{"l":50,"a":0.6,"b":0},"length":60}},`
  + `"shipped":"2027-01-04"},`
  + `{"order":"A1","rolls":{"R2":{"color":{"l":50,"a":0.3,"b":0.4},"length":10}},`
  + `"shipped":"2027-01-05"},`
  + `{"order":"A1","rolls":{"R3":{"color":{"l":50,"a":-0.5,"b":0},"length":20}}}]},`
  + `{"approval":{"customer":"Brook","shade":"navy","sample":{"l":50,"a":0,"b":0},"tolerance":1},`
  + `"orders":{"B1":{"length":10,"over":0,"is_canceled":false}},`
  + `"deliveries":[{"order":"B1","rolls":{"R5/2":{"color":{"l":50,"a":0,"b":0},"length":10}},`
  + `"cut":{"code":"R5","roll":{"color":{"l":50,"a":0,"b":0},"length":100},`
  + `"piece_code":"R5/2","piece_length":10}}]}],"released_pieces":["R5/1"]}`
