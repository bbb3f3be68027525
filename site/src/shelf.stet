// Where the afternoons are kept in the browser. Each has a key of its own, so that saving or
// spoiling one can't touch another, and one more key names the present afternoon. An afternoon
// with no rides has nothing else to save, so it's gone once it's no longer the present one.
import json
import ./rules/afternoon { Saved, Starts, start_alike }
import ./rules/album { Id }
import ./rules/park { Park }

// Every key that another tab needs to hear of begins with this.
pub const key_prefix = "afternoon"

const present_key = "{key_prefix}.present"
const aside = ".unread"

// This takes a spoiled text's place once the player has been told. The key has to stay, or a tab
// that has a good copy would think that the afternoon had been removed.
const placeholder = "set aside"

// The first afternoon is where the first version kept it, and in the same form.
pub fn key_of(id: Id) -> Text {
  if id == album.first { key_prefix } else { "{key_prefix}/{id.park.name}/{id.begun}" }
}

// An older version's tab takes no notice of this key.
fn starts_key(key: Str) -> Text { "starts/{key}" }

fn id_at(key: Str) -> Id? {
  if key == key_prefix { return album.first }
  [_, park, begun] = key.split('/').list() else return none
  id = Id { park: try Park.from_name(park), begun: try Size.of(try begun.to_int()) }
  if key_of(id) == key { id } else { none }
}

fn is_for_afternoon(key: Str) -> Bool {
  key == key_prefix or (key.starts_with("{key_prefix}/") and not key.ends_with(aside))
}

// What one tab knows of the storage, along with the changes that it couldn't save there.
pub type Shelf {
  pub readonly present: Id = album.first,
  // This holds from a change that couldn't be saved until everything has been.
  pub readonly has_failed: Bool = false,
  // An afternoon couldn't be read, and no ride has been recorded here since.
  pub readonly has_unreadable: Bool = false,
  // The present afternoon stands in for one that couldn't be read.
  pub readonly has_started_afresh: Bool = false,
  afternoons: Map<Id, Saved> = Map(),
  // What each key held when it was last read, so that only a changed one is decoded again.
  texts: Map<Text, Text> = Map(),
  // The keys whose texts have been spoiled. This tab saves any copy that it has of those, unless
  // the key goes first.
  spoiled: Set<Text> = Set(),
  unsaved: Set<Id> = Set(),
  is_present_unsaved: Bool = false,
}

pub fn Shelf.new() -> Shelf {
  var shelf = Shelf {}
  shelf.catch_up()
  shelf
}

// The afternoons that have a ride, the latest begun first.
pub fn Shelf.listed(self) -> List<Id> {
  album.latest_first(@afternoons.keys().filter(id => not @afternoons[id].rides.is_empty()))
}

pub fn Shelf.saved(self, id: Id) -> Saved { @afternoons.get(id) else Saved { rides: [] } }

// Takes in what other tabs have saved. This tab's unsaved changes stand, and so does its copy of an
// afternoon whose text has been spoiled since it was read.
pub fn Shelf.catch_up(edit self) {
  var texts = Map<Text, Text>()
  for key in Storage.keys(:local).filter(key => is_for_afternoon(key)) {
    text = Storage.get(:local, key) else continue
    if @texts.get(key) != text { @take_in(key, text) }
    texts[key] = text
  }

  unsaved = @unsaved
  @afternoons.retain((id, _) => unsaved.has(id) or texts.has(key_of(id)))
  @spoiled.retain(key => texts.has(key))
  @texts = texts
  if not @is_present_unsaved { @find_present() }
}

fn Shelf.take_in(edit self, key: Str, text: Str) {
  if id_at(key) is some(id) and json.try_decode<Saved>(text) is some(stored) {
    noted = noted_starts(key)
    saved = stored.with_editions(noted)

    // One earlier version named editions, and didn't note them.
    if stored.rides.any(ride => ride.edition != :original)
        and not noted.rides.starts_with(saved.starts().rides) {
      _ = note_starts(key, json.encode(saved.starts()))
    }

    // A tab that was behind may have saved a shorter copy over the spoiled text.
    ours = @saved(id)
    if @spoiled.has(key) and ours.rides.size > saved.rides.size and ours.goes_on_from(saved) {
      return
    }

    _ = @spoiled.swap_remove(key)
    if not @unsaved.has(id) { @afternoons[id] = saved }
    return
  }

  @spoiled.add(key)
  if @is_lost(key) and text != placeholder {
    @has_unreadable = true
    _ = set_aside(key, text)
  }
}

fn Shelf.is_lost(self, key: Str) -> Bool {
  @spoiled.has(key) and not (id_at(key) is some(id) and @afternoons.has(id))
}

fn Shelf.find_present(edit self) {
  latest = @listed().first() else album.first
  key = Storage.get(:local, present_key) else key_of(latest)
  @has_started_afresh = @is_lost(key)

  // The clock is left out, so that every tab begins the same new afternoon.
  @present = if @has_started_afresh { @new_id(:green, 0) } else { id_at(key) else latest }
}

fn Shelf.new_id(self, park: Park, now: Int) -> Id {
  Id.after(@texts.keys().filter_map(key => id_at(key)) + @afternoons.keys(), park, now)
}

pub fn Shelf.begin(edit self, park: Park, now: Int) {
  @catch_up()
  @turn_to(@new_id(park, max(now, @present.begun + 1)))
}

// This does nothing if another tab has removed that afternoon.
pub fn Shelf.go_on_with(edit self, id: Id) {
  @catch_up()
  if @afternoons.has(id) and id != @present { @turn_to(id) }
}

fn Shelf.turn_to(edit self, id: Id) {
  (@present, @is_present_unsaved, @has_started_afresh) = (id, true, false)
  @save()
}

// Saves the present afternoon, which has had another ride.
pub fn Shelf.record(edit self, take saved: Saved) {
  @afternoons[@present] = saved
  @unsaved.add(@present)
  @turn_to(@present)

  // A spoiled text has stayed in its place until now, so that a reload would tell of it again.
  @has_unreadable = false
  if @is_present_unsaved { return }
  for key in @spoiled {
    if @is_lost(key) { leave_placeholder(key) }
  }
}

// Removes just the rides that the player has `seen`. So an afternoon stays if another tab has
// ridden in it since, or has made it the present one.
pub fn Shelf.remove(edit self, id: Id, seen: Saved) {
  @catch_up()
  if id == @present or not @afternoons.has(id) or not seen.goes_on_from(@saved(id)) { return }
  erasure = erase(key_of(id), seen)
  if erasure == :refused {
    @has_failed = true
    return
  }

  if erasure == :gone { _ = note_starts(key_of(id), none) }
  _ = @afternoons.swap_remove(id)
  @forget_change(id)
  @save()
  @catch_up()
}

// Tries every change that hasn't been saved yet, and every good copy of a spoiled afternoon.
fn Shelf.save(edit self) {
  if @is_present_unsaved { @is_present_unsaved = not name_present(key_of(@present)) }
  @has_failed = @is_present_unsaved
  for id in @afternoons.keys() {
    if not (@unsaved.has(id) or @spoiled.has(key_of(id))) { continue }
    if store(key_of(id), @saved(id)) { @forget_change(id) } else { @has_failed = true }
  }
}

// From now on this afternoon is whatever the storage says, which has to be read afresh.
fn Shelf.forget_change(edit self, id: Id) {
  _ = @unsaved.swap_remove(id)
  _ = @texts.swap_remove(key_of(id))
}

fn name_present(key: Str) -> Bool {
  Storage.get(:local, present_key) == key or Storage.set(:local, present_key, key)
}

fn store(key: Str, saved: Saved) -> Bool {
  // A text is replaced only by one that begins with all of its pushes, or once it's been set aside.
  claim before Storage.set_if_unchanged(_, written, replaced, value) {
    if replaced is some(text) {
      written == key
        and value == json.encode(saved)
        and (set_aside(key, text) returned true or any noted_starts(whose) returned noted {
          whose == key and has_pushes(saved, text, noted)
        })
    }
  }

  claim if result {
    Storage.set_if_unchanged returned true and note_starts(key, _) returned true
  }

  was = Storage.get(:local, key)
  if was is some(text) and not gives_way(key, text, saved) { return false }

  // The starts go first, so that no ride is ever stored without them.
  starts_before = Storage.get(:local, starts_key(key))
  if not note_starts(key, json.encode(saved.starts())) { return false }
  if Storage.set_if_unchanged(:local, key, was, json.encode(saved)) { return true }

  // An older tab's ride could be taken for the one that wasn't stored.
  _ = note_starts(key, starts_before)
  false
}

fn note_starts(key: Str, text: Str?) -> Bool { Storage.set(:local, starts_key(key), text) }

// There are none for an afternoon that only older versions have seen.
fn noted_starts(key: Str) -> Starts {
  json.try_decode<Starts>(Storage.get(:local, starts_key(key)) else "") else Starts { rides: [] }
}

fn leave_placeholder(key: Str) {
  // Nobody has been asked, so a text is replaced only if it has no rides, or has been set aside.
  claim before Storage.set_if_unchanged(_, written, replaced, _) {
    if replaced is some(text) {
      written == key and match json.try_decode<Saved>(text) {
        some(there) => there.rides.is_empty()
        none => set_aside(key, text) returned true
      }
    }
  }

  text = Storage.get(:local, key) else return
  if text != placeholder and gives_way(key, text, Saved { rides: [] }) {
    _ = Storage.set_if_unchanged(:local, key, text, placeholder)
  }
}

type Erasure = gone | kept | refused

fn erase(key: Str, seen: Saved) -> Erasure {
  // No ride goes but those that were seen, unless the text has been set aside.
  claim before Storage.set(_, erased, _) {
    erased == key
      and any Storage.get(_, asked) returned found {
        asked == key
          and found is some(text)
          and (set_aside(key, text) returned true or any noted_starts(whose) returned noted {
            whose == key and has_pushes(seen, text, noted)
          })
      }
  }

  text = Storage.get(:local, key) else return :gone
  if not gives_way(key, text, seen) {
    return if json.try_decode<Saved>(text) is none { :refused } else { :kept }
  }

  if Storage.set(:local, key, none) { :gone } else { :refused }
}

spec fn has_pushes(saved: Saved, text: Str, noted: Starts) -> Bool {
  there = json.try_decode<Saved>(text)?.with_editions(noted) else return false
  there.rides.size <= saved.rides.size
    and every i in 0..there.rides.size { start_alike(there.rides[i], saved.rides[i]) }
}

// A text may go if `saved` has all of its rides, or if it can't be read and has been set aside.
fn gives_way(key: Str, text: Str, saved: Saved) -> Bool {
  match json.try_decode<Saved>(text) {
    some(there) => saved.goes_on_from(there.with_editions(noted_starts(key)))
    none => set_aside(key, text)
  }
}

// Keeps a copy of a text, under a key that no earlier one has taken.
fn set_aside(key: Str, text: Str) -> Bool {
  claim before Storage.set_if_unchanged(_, _, replaced, value) {
    replaced is none and value == text
  }

  claim if result {
    Storage.set_if_unchanged returned true or any Storage.get(_, _) returned found { found == text }
  }

  var place = "{key}{aside}"
  while Storage.get(:local, place) is some(there) {
    if there == text { return true }
    place.add(aside)
  }

  Storage.set_if_unchanged(:local, place, none, text)
}
