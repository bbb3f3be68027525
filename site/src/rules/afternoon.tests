import ./samples { catching, feeble, saved_afternoon }

// Plays a ride for each letter, where c is caught and t is toppled.
fn played(letters: Str) -> Afternoon {
  var afternoon = Afternoon()
  for letter in letters.chars {
    _ = afternoon.let_go(if letter == 'c' { catching(afternoon.goal()) } else { feeble })
  }

  afternoon
}

fn standing(letters: Str) -> Text {
  afternoon = played(letters)
  "{afternoon.goal().relative.name} {afternoon.goal().side.name} {afternoon.streak()}"
}

test "one safe ride moves the goal across, and a second moves it away" {
  expect standing("") == "grandma left 0"
  expect standing("c") == "grandma right 1"
  expect standing("cc") == "grandpa left 0"
}

test "a fall breaks the run, and the goal stays put" {
  expect standing("ct") == "grandma right 0"
  expect standing("ctc") == "grandma left 1"
  expect standing("ccttt") == "grandpa left 0"
}

test "a safe ride isn't counted toward two goals" {
  expect standing("ccc") == "grandpa right 1"
  expect standing("cccc") == "aunt left 0"
}

test "a ride into the hedge is a safe one" {
  var afternoon = Afternoon()
  expect afternoon.let_go(Push { heading: -12.0, speed: 20.0 }).outcome == :cushioned
  expect afternoon.let_go(catching(afternoon.goal())).outcome == :caught
  expect afternoon.goal().relative == :grandpa
}

test "the child has learned after two in a row to the last relative, and doesn't forget" {
  expect played("c".repeat(11)).rides_to_learn() is none
  expect standing("c".repeat(12)) == "sister left 2"
  expect played("t" + "c".repeat(13) + "t").rides_to_learn() == 13
}

test "the goal agrees with a plain counter" (rides: [Bool; 20]) {
  var afternoon = Afternoon(), stage = 0, run = 0
  for is_safe in rides {
    _ = afternoon.let_go(if is_safe { catching(afternoon.goal()) } else { feeble })
    run = if is_safe { min(run + 1, 2) } else { 0 }
    if run == 2 and stage < 5 { (stage, run) = (stage + 1, 0) }
    expect (Int(afternoon.goal().relative), afternoon.streak()) == (stage, run)
  }
}

// If this fails, the park, the bicycle or a goal has changed, and players' saved rides no longer go
// as they did.
test "the pushes of an old afternoon still make the rides that were saved" {
  var again = Afternoon()
  for entry in json.decode<Afternoon>(saved_afternoon).rides { _ = again.let_go(entry.push) }
  expect json.encode(again) == saved_afternoon.replace("\n", "")
}
