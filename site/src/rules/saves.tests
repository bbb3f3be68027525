import ./park { Park }
import ./samples { after_catches, dash_at_grandma, feeble, played, saved_afternoon, saved_hillside }

// If this fails, the park, the bicycle or a goal has changed. Players' saved rides would then end
// differently when they're read, which can set their goal back.
test "the pushes of an old afternoon still make the rides that were saved" {
  (park, text) = each((Park.green, saved_afternoon), (Park.hillside, saved_hillside))
  again = json.decode<Saved>(text).ridden_again(Afternoon(park))
  expect json.encode(Saved(again)) == text.replace("\n", "")
}

test "a saved afternoon reads back as it was" (pushes: [Push; 3]) {
  var afternoon = played("ccc")
  for push in pushes { _ = afternoon.let_go(push) }
  saved = json.decode<Saved>(json.encode(Saved(afternoon)))
  expect saved.ridden_again(Afternoon(:green)).rides == afternoon.rides
}

test "it makes no difference whether what's known is behind the save, ahead of it or unlike it" {
  known = played(each("", "ct", "ctc", "ctcc", "cc", "ctt"))
  expect Saved(played("ctc")).ridden_again(known).rides == played("ctc").rides
}

test "a saved ride's goal, ending and length are put right, wherever it is" (wrong: Entry) {
  honest = played("tcct")
  var saved = Saved(honest)
  edit entry = saved.rides[each(0..4)]
  entry = Entry { ..wrong, push: entry.push, edition: entry.edition, meters: 999.0 }
  expect saved.ridden_again(Afternoon(:green)).rides == honest.rides
}

// This save has been edited, so that a push no longer ends as it was saved.
test "when a catch has become a fall, the later pushes aim for the goals that she really earned" {
  var saved = Saved(played("ccc"))
  saved.rides[1].push = feeble
  found = saved.ridden_again(Afternoon(:green))
  expect found.rides.map(ride => "{ride.goal.relative.name} {ride.outcome.name}")
    == ["grandma caught", "grandma toppled", "grandma toppled"]
}

test "a saved push that the controls don't allow is refused" {
  honest = json.encode(Saved(played("t")))
  expect json.try_decode<Saved>(honest.replace(`"speed":6`, `"speed":20`)) is not none
  expect json.try_decode<Saved>(honest.replace(`"speed":6`, `"speed":20.5`)) is none
}

test "a new ride in an old afternoon has the higher limit, and is saved so beside the old ones" {
  var afternoon = json.decode<Saved>(saved_hillside).ridden_again(Afternoon(:hillside))
  expect afternoon.let_go(Push { heading: -1.0, speed: 16.0 }).outcome == :caught
  text = json.encode(Saved(afternoon))
  expect text.starts_with(saved_hillside.replace("\n", "").replace("]}", ","))
  expect text.ends_with(`,"edition":"strong_arms"}]}`)
  expect json.decode<Saved>(text).ridden_again(Afternoon(:hillside)) == afternoon
  expect json.try_decode<Saved>(text.replace("strong_arms", "long_arms")) is none
}

test "what's known of the same pushes under another edition isn't taken for the save" {
  both = Edition.all.map(edition => {
    var afternoon = after_catches(:green, 4)
    _ = afternoon.let_go(dash_at_grandma, edition: edition)
    afternoon
  })

  expect both.map(afternoon => afternoon.rides[4].outcome) == [:cushioned, :caught]
  (saved, known) = (each(both), each(both))
  expect Saved(saved).ridden_again(known) == saved
}
