import json
import page { FakeStorage }
import ./local_storage { key_prefix }
import ./rules/afternoon { Afternoon }
import ./rules/goal { Edition }
import ./rules/push { Push }
import ./rules/samples { after_catches, after_older_ride, saved_afternoon }

// Each Shelf stands for a tab, and a new one for a reload. Rides are told apart by their headings.
fn ride(edit shelf: Shelf, heading: Int) {
  shelf.catch_up()
  var afternoon = shelf.saved(shelf.present).ridden_again(Afternoon(shelf.present.park))
  _ = afternoon.let_go(Push { heading: F64(heading), speed: 6.0 })
  shelf.record(Saved(afternoon))
}

fn line(shelf: Shelf, id: Id) -> Text {
  "{id.park.name}:{shelf.saved(id).rides.map(entry => " {entry.push.heading}").join("")}"
}

fn lines(shelf: Shelf) -> List<Text> { shelf.listed().map(id => line(shelf, id)) }

fn put(key: Str, text: Str) { expect Storage.set(:local, key, text) }

// Rides once in each park, and leaves the Valley as the present one.
fn three_afternoons() -> Shelf {
  var shelf = Shelf()
  ride(edit shelf, 1)
  shelf.begin(:hillside, 100)
  ride(edit shelf, 2)
  shelf.begin(:valley, 200)
  ride(edit shelf, 3)
  shelf
}

test "the first version's afternoon is on the Green, and opening it writes nothing"
    with Storage = FakeStorage() {
  put("afternoon", saved_afternoon)
  shelf = Shelf()
  expect shelf.listed() == [shelf.present] and shelf.present.park == :green
  expect shelf.saved(shelf.present).rides.size == 18 and Storage.keys(:local) == ["afternoon"]
}

test "the latest begun is first even if the clock goes back, and one with no rides is dropped"
    with Storage = FakeStorage() {
  var shelf = three_afternoons()
  shelf.begin(:hillside, 300)
  expect line(Shelf(), Shelf().present) == "hillside:"
  shelf.begin(:green, 50)
  ride(edit shelf, 4)
  shelf.go_on_with(album.first)
  ride(edit shelf, 5)
  expect lines(Shelf()) == ["green: 4", "valley: 3", "hillside: 2", "green: 1 5"]
  expect Shelf().present == album.first

  // Each afternoon has two keys, and one more names the present one.
  expect Storage.keys(:local).size == 9
}

test "every change that couldn't be saved is saved with the next one that can be" {
  var storage = FakeStorage()
  storage.is_full = true
  var shelf = with Storage = edit storage { three_afternoons() }
  expect shelf.has_failed and lines(shelf) == ["valley: 3", "hillside: 2", "green: 1"]
  storage.is_full = false
  with Storage = edit storage {
    shelf.go_on_with(album.first)
    expect not shelf.has_failed and lines(Shelf()) == lines(shelf)
  }
}

test "a tab that has parted neither saves over the other's rides nor removes them" {
  var storage = FakeStorage(), one = Shelf {}, other = Shelf {}
  storage.is_full = true
  with Storage = edit storage { ride(edit one, 1) }
  storage.is_full = false
  with Storage = edit storage {
    ride(edit other, 2)
    one.begin(:valley, 100)
    ride(edit one, 3)
    expect one.has_failed and lines(one) == ["valley: 3", "green: 1"]
    expect lines(Shelf()) == ["valley: 3", "green: 2"]
    one.remove(album.first, one.saved(album.first))
    expect not one.has_failed and lines(one) == ["valley: 3", "green: 2"]
  }
}

test "a ride from an older tab isn't saved over by the same push under the new limits" {
  var storage = FakeStorage(), shelf = Shelf {}, older = Afternoon(:green)
  storage.is_full = true
  with Storage = edit storage { ride(edit shelf, 1) }
  storage.is_full = false
  with Storage = edit storage {
    _ = older.let_go(Push { heading: 1.0, speed: 6.0 }, edition: :original)
    put("afternoon", json.encode(Saved(older)))
    ride(edit shelf, 2)
    expect shelf.has_failed and Shelf().saved(album.first) == Saved(older)
  }
}

// An older tab rides in this afternoon, unless its save is spoiled.
fn ride_in_older_tab(id: Id, push: Push) {
  stored = json.try_decode<Saved>(Storage.get(:local, key_of(id)) else `{"rides":[]}`) else return
  _ = Storage.set(:local, key_of(id), json.encode(after_older_ride(stored, id.park, push)))
}

fn editions(shelf: Shelf) -> List<Edition> {
  shelf.saved(shelf.present).rides.map(entry => entry.edition)
}

test "this version rides on after an older tab has, and can remove the afternoon without a trace"
    with Storage = FakeStorage() {
  var shelf = Shelf()
  for heading in 1..=2 {
    ride(edit shelf, heading)
    ride_in_older_tab(album.first, Push { speed: 7.0 })
  }

  expect not shelf.has_failed
  expect editions(Shelf()) == [:strong_arms, :original, :strong_arms, :original]
  shelf.begin(:valley, 100)
  shelf.remove(album.first, shelf.saved(album.first))
  expect Storage.keys(:local) == ["afternoon.present"]
}

test "the previous version's editions outlast an older tab, once this version has read them"
    with Storage = FakeStorage() {
  put("afternoon", json.encode(Saved(after_catches(:green, 2))))
  _ = Shelf()
  ride_in_older_tab(album.first, Push { speed: 7.0 })
  expect editions(Shelf()) == [:strong_arms, :strong_arms, :original]
}

test "a ride that there's only half the room for isn't stored, nor taken for an older tab's"
    with Storage = FakeStorage() {
  var shelf = Shelf()
  ride(edit shelf, 1)
  if each("starts", "rides") == "starts" {
    Storage.set.answer_next(false)
  } else {
    Storage.set_if_unchanged.answer_next(false)
  }

  ride(edit shelf, 2)
  expect shelf.has_failed and lines(Shelf()) == ["green: 1"]
  ride_in_older_tab(album.first, Push { heading: 2.0, speed: 6.0 })
  expect editions(Shelf()) == [:strong_arms, :original]
}

test "starts that are spoiled, or are another afternoon's, change no ride"
    with Storage = FakeStorage() {
  put("afternoon", saved_afternoon)
  put("starts/afternoon", each("scribble", json.encode(Saved(after_catches(:valley, 6)).starts())))
  expect Shelf().saved(album.first) == json.decode<Saved>(saved_afternoon)
  expect not Shelf().has_unreadable
}

test "an afternoon isn't removed if it's the present one, or has been ridden in since it was seen"
    with Storage = FakeStorage() {
  var one = three_afternoons(), other = Shelf()
  seen = one.saved(album.first)
  other.go_on_with(album.first)
  one.remove(album.first, seen)
  ride(edit other, 4)
  other.begin(:green, 300)
  one.remove(album.first, seen)
  expect lines(Shelf()) == ["valley: 3", "hillside: 2", "green: 1 4"]

  // Once it has gone, a tab that hasn't heard can't bring it back.
  one.remove(album.first, one.saved(album.first))
  other.go_on_with(album.first)
  ride(edit other, 5)
  expect lines(Shelf()) == ["green: 5", "valley: 3", "hillside: 2"]
}

test "a removal that the browser refuses is told of, and leaves the afternoon listed"
    with Storage = FakeStorage() {
  var shelf = three_afternoons()
  Storage.set.answer_next(false)
  shelf.remove(album.first, shelf.saved(album.first))
  expect shelf.has_failed and lines(shelf) == ["valley: 3", "hillside: 2", "green: 1"]
}

test "an unreadable present afternoon gives way to one new one on the Green, in every tab"
    with Storage = FakeStorage() {
  key = key_of(three_afternoons().present)
  put(key, "scribble")
  var one = Shelf(), other = Shelf()
  expect one.has_unreadable and one.has_started_afresh and other.has_unreadable
  ride(edit one, 4)
  ride(edit other, 5)
  expect lines(Shelf()) == ["green: 4 5", "hillside: 2", "green: 1"] and not Shelf().has_unreadable
  expect Storage.get(:local, "{key}.unread") == "scribble"
}

test "a spoiled afternoon stays removed, though another tab has failed to save its copy" {
  var storage = FakeStorage(), one = Shelf {}, other = Shelf {}
  with Storage = edit storage {
    (one, other) = (three_afternoons(), Shelf())
    put("afternoon", "scribble")
  }

  storage.is_full = true
  with Storage = edit storage { ride(edit one, 4) }
  storage.is_full = false
  with Storage = edit storage {
    other.remove(album.first, other.saved(album.first))
    ride(edit one, 5)
    expect lines(Shelf()) == ["valley: 3 4 5", "hillside: 2"] and not one.has_failed
  }
}

test "a spoiled afternoon that there's no room to set aside isn't removed, and the player is told" {
  var storage = FakeStorage()
  var shelf = with Storage = edit storage { three_afternoons() }
  with Storage = edit storage { put("afternoon", "scribble") }
  storage.is_full = true
  with Storage = edit storage { shelf.remove(album.first, shelf.saved(album.first)) }
  expect shelf.has_failed and lines(shelf) == ["valley: 3", "hillside: 2", "green: 1"]
}

test "a tab that has never read a spoiled afternoon can't remove it" with Storage = FakeStorage() {
  var one = three_afternoons()
  put("afternoon", "scribble")
  var other = Shelf()
  other.remove(album.first, other.saved(album.first))
  ride(edit one, 4)
  expect lines(Shelf()) == ["valley: 3 4", "hillside: 2", "green: 1"]
}

test "a tab keeps its copy of a spoiled afternoon when another saves a shorter one"
    with Storage = FakeStorage() {
  var one = three_afternoons(), behind = Shelf()
  ride(edit one, 4)
  key = key_of(one.present)
  one.begin(:green, 300)
  put(key, "scribble")
  one.catch_up()
  ride(edit behind, 5)
  ride(edit one, 6)
  expect lines(Shelf()) == ["green: 5 6", "valley: 3 4", "hillside: 2", "green: 1"]
}

test "a text that's been set aside isn't replaced by a later one" with Storage = FakeStorage() {
  for text in ["scribble", "blot"] {
    put("afternoon", text)
    var shelf = Shelf()
    ride(edit shelf, 1)
  }

  expect Storage.get(:local, "afternoon.unread") == "scribble"
  expect Storage.get(:local, "afternoon.unread.unread") == "blot"
}

test "an afternoon under a damaged key is set aside too" with Storage = FakeStorage() {
  key = each("afternoon/beach/7", "afternoon/valley/07", "afternoon/valley/-1", "afternoon/green/0")
  _ = three_afternoons()
  put(key, saved_afternoon)
  expect Shelf().has_unreadable and lines(Shelf()) == ["valley: 3", "hillside: 2", "green: 1"]
  expect Storage.get(:local, "{key}.unread") == saved_afternoon
}

test "if the present afternoon's name is damaged, the latest is opened"
    with Storage = FakeStorage() {
  _ = three_afternoons()
  put("afternoon.present", "scribble")
  expect line(Shelf(), Shelf().present) == "valley: 3"
}

type Step = ride | begin(Park) | go_on(u8) | remove(u8) | hear | reload | full | room | spoil(u8)

// The random tests below give each turn to any of a browser's tabs, which share its storage.
data Turn { tab: u8, step: Step }
data Browser { storage: FakeStorage, tabs: List<Shelf> }

fn Browser.with_two_tabs() -> Browser {
  Browser { storage: FakeStorage(), tabs: [Shelf {}, Shelf {}] }
}

fn Browser.whose(self, turn: Turn) -> Int { Int(turn.tab) % @tabs.size }

fn Browser.tab_of(self, turn: Turn) -> read Shelf { @tabs[@whose(turn)] }

// A reload is tried on a copy of the storage, so that it can't put anything right.
fn Browser.reloaded(self) -> Shelf {
  with Storage = copy @storage { Shelf() }
}

fn Browser.stored(self) -> Map<Text, Text> {
  with Storage = copy @storage {
    Map.of(Storage.keys(:local), key => (key, Storage.get(:local, key) else ""))
  }
}

fn picked(tab: Shelf, pick: u8) -> Id {
  ids = tab.listed() + [tab.present]
  ids[Int(pick) % ids.size]
}

// `number` tells this turn's ride or scribble from every other's.
fn Browser.play(edit self, turn: Turn, number: Int) {
  if turn.step is :full | :room { @storage.is_full = turn.step == :full }
  edit tab = @tabs[@whose(turn)]
  with Storage = edit @storage {
    match turn.step {
      :ride => ride(edit tab, number)
      :begin(park) => tab.begin(park, number / 8)
      :go_on(pick) => tab.go_on_with(picked(tab, pick))
      :remove(pick) => tab.remove(picked(tab, pick), tab.saved(picked(tab, pick)))
      :hear | :full | :room => tab.catch_up()
      :reload => tab = Shelf()
      :spoil(pick) => _ = Storage.set(:local, key_of(picked(tab, pick)), "scribble {number}")
    }
  }
}

// The stored texts that have to outlast this turn, which are all but one that the player removes.
fn Browser.to_keep(self, turn: Turn) -> Map<Text, Text> {
  var texts = @stored()
  texts.retain((key, _) => key != "afternoon.present" and key.starts_with(key_prefix))
  if turn.step is :remove(pick) {
    tab = @tab_of(turn)
    id = picked(tab, pick)
    if json.try_decode<Saved>(texts.get(key_of(id)) else "") is some(was) {
      if tab.saved(id).rides.starts_with(was.rides) { _ = texts.swap_remove(key_of(id)) }
    }
  }

  texts
}

// Whether the storage has this text's rides under its key, or has the text itself set aside.
fn is_kept(stored: Map<Text, Text>, key: Str, text: Str) -> Bool {
  if json.try_decode<Saved>(text) is some(was) {
    return json.try_decode<Saved>(stored.get(key) else "") is some(now)
      and now.rides.starts_with(was.rides)
  }

  stored.any((place, there) => place.starts_with(key) and there == text)
}

test "whatever two tabs do, nothing stored is lost unasked, and a tab that's behind says so" (
  turns: [Turn; 40],
) {
  var browser = Browser.with_two_tabs()
  for i, turn in turns {
    to_keep = browser.to_keep(turn)
    browser.play(turn, i)
    if turn.step is :spoil(_) { continue }
    (tab, stored) = (browser.tab_of(turn), browser.stored())
    for key, text in to_keep { expect is_kept(stored, key, text) }
    if turn.step == :ride and not tab.has_failed {
      reloaded = browser.reloaded()
      expect lines(reloaded) == lines(tab) and reloaded.present == tab.present
    }
  }
}

// The older tab's rides are told from the others by their speed.
test "whatever two tabs and an older one do, each ride keeps the rules that it was let go under" (
  turns: [(Turn, Bool); 40],
) {
  set_time_limit(120s)
  var browser = Browser.with_two_tabs()
  for i, (turn, older_rides_next) in turns {
    browser.play(turn, i)
    if older_rides_next {
      present = browser.tab_of(turn).present
      with Storage = edit browser.storage { ride_in_older_tab(present, Push { speed: 7.0 }) }
    }

    for shelf in [browser.tab_of(turn), browser.reloaded()] {
      for entry in shelf.listed().flat_map(id => shelf.saved(id).rides) {
        expect entry.edition == if entry.push.speed == 7.0 { :original } else { :strong_arms }
      }
    }
  }
}

fn headings(shelf: Shelf, id: Id) -> List<F64> {
  shelf.saved(id).rides.map(entry => entry.push.heading)
}

test "whatever three tabs do, an afternoon leaves an Album only after a yes, and then stays away" (
  turns: [Turn; 40],
) {
  set_time_limit(120s)
  var storage = FakeStorage(), removed = Set<Id>(), asked_about = Map<Id, List<F64>>()
  tabs = with Storage = edit storage { [three_afternoons(), Shelf(), Shelf()] }
  var browser = Browser { storage, tabs }
  for i, turn in turns {
    before = copy browser.tab_of(turn)
    if turn.step is :spoil(pick) {
      // Only a text that's there can be spoiled.
      if not browser.stored().has(key_of(picked(before, pick))) { continue }

      // If it's under a removed afternoon's key, a tab that has missed the removal can't tell its
      // copy from a good one, and keeps it.
      _ = asked_about.swap_remove(picked(before, pick))
    }

    browser.play(turn, i - 40)
    (tab, reloaded) = (browser.tab_of(turn), browser.reloaded())
    for id in before.listed().filter(id => not tab.listed().has(id)) {
      if turn.step is :remove(pick) and picked(before, pick) == id {
        removed.add(id)
        asked_about[id] = headings(before, id)
      }

      expect removed.has(id) or turn.step == :reload
    }

    // It's only back if another tab had a ride in it that the player wasn't asked about.
    for id, asked in asked_about {
      expect not reloaded.listed().has(id) or headings(reloaded, id).any(one => not asked.has(one))
    }

    if turn.step == :ride and not tab.has_failed { expect lines(reloaded) == lines(tab) }
  }
}
