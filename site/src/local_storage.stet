// How the afternoons are written in the browser's storage. Each has a key of its own, so that
// saving or spoiling one can't touch another, and one more key names the present afternoon.
import json
import ./rules/album { Id }
import ./rules/park { Park }
import ./rules/saves { Saved, Starts, start_alike }

// Every key that another tab needs to hear of begins with this.
pub const key_prefix = "afternoon"

const present_key = "{key_prefix}.present"
const aside = ".unread"

// This takes a spoiled text's place once the player has been told. The key has to stay, or a tab
// that has a good copy would think that the afternoon had been removed.
pub const placeholder = "set aside"

// The first afternoon is where the first version kept it, and in the same form.
pub fn key_of(id: Id) -> Text {
  if id == album.first { key_prefix } else { "{key_prefix}/{id.park.name}/{id.begun}" }
}

// An older tab takes no notice of this key.
fn starts_key(key: Str) -> Text { "starts/{key}" }

pub fn id_at(key: Str) -> Id? {
  if key == key_prefix { return album.first }
  [_, park, begun] = key.split('/').list() else return none
  id = Id { park: try Park.from_name(park), begun: try Size.of(try begun.to_int()) }
  if key_of(id) == key { id } else { none }
}

fn is_for_afternoon(key: Str) -> Bool {
  key == key_prefix or (key.starts_with("{key_prefix}/") and not key.ends_with(aside))
}

// The text under each key that's meant for an afternoon, whether or not it can be read.
pub fn afternoon_texts() -> Map<Text, Text> {
  var texts = Map<Text, Text>()
  for key in Storage.keys(:local).filter(key => is_for_afternoon(key)) {
    texts[key] = Storage.get(:local, key) else continue
  }

  texts
}

pub fn key_of_present() -> Text? { Storage.get(:local, present_key) }

// A text that could be read. `saved` has its rides, with any editions that an older tab dropped.
pub type Reading { pub readonly saved: Saved, as_written: Saved, noted: Starts }

// This is none if the text is spoiled.
pub fn read(key: Str, text: Str) -> Reading? {
  as_written = try json.try_decode<Saved>(text)
  noted = noted_starts(key)
  Reading { saved: as_written.with_editions(noted), as_written, noted }
}

// There are none for an afternoon that only earlier versions have seen.
fn noted_starts(key: Str) -> Starts {
  json.try_decode<Starts>(Storage.get(:local, starts_key(key)) else "") else Starts { rides: [] }
}

// The previous version wrote editions and no starts, so an older tab could still drop those.
pub fn Reading.lacks_starts(self) -> Bool {
  @as_written.rides.any(ride => ride.edition != :original)
    and not @noted.rides.starts_with(@saved.starts().rides)
}

// A second copy of something that's under this key.
pub type Backup = starts(key: Text, starts: Starts) | spoiled(key: Text, text: Text)

// There may be no room. The original is still in its place then, so that isn't a failed save.
pub fn back_up(backup: Backup) {
  _ = match backup {
    :starts(key, starts) => note_starts(key, json.encode(starts))
    :spoiled(key, text) => set_aside(key, text)
  }
}

pub fn name_present(key: Str) -> Bool {
  Storage.get(:local, present_key) == key or Storage.set(:local, present_key, key)
}

pub fn store(key: Str, saved: Saved) -> Bool {
  // A text is replaced only by one that begins with all of its pushes, or once it's been set aside.
  claim before Storage.set_if_unchanged(_, written, replaced, value) {
    if replaced is some(text) {
      written == key
        and value == json.encode(saved)
        and (set_aside(key, text) returned true or any noted_starts(whose) returned noted {
          whose == key and has_pushes(saved, text, noted)
        })
    }
  }

  claim if result {
    Storage.set_if_unchanged returned true and note_starts(key, _) returned true
  }

  was = Storage.get(:local, key)
  if was is some(text) and make_way(key, text, saved) != :clear { return false }

  // The starts go first, so that no ride is ever stored without them.
  starts_before = Storage.get(:local, starts_key(key))
  if not note_starts(key, json.encode(saved.starts())) { return false }
  if Storage.set_if_unchanged(:local, key, was, json.encode(saved)) { return true }

  // An older tab's ride could be taken for the one that wasn't stored.
  _ = note_starts(key, starts_before)
  false
}

fn note_starts(key: Str, text: Str?) -> Bool { Storage.set(:local, starts_key(key), text) }

pub fn leave_placeholder(key: Str) {
  // Nobody has been asked, so a text is replaced only if it has no rides, or has been set aside.
  claim before Storage.set_if_unchanged(_, written, replaced, _) {
    if replaced is some(text) {
      written == key and match json.try_decode<Saved>(text) {
        some(there) => there.rides.is_empty()
        none => set_aside(key, text) returned true
      }
    }
  }

  text = Storage.get(:local, key) else return
  if text != placeholder and make_way(key, text, Saved { rides: [] }) == :clear {
    _ = Storage.set_if_unchanged(:local, key, text, placeholder)
  }
}

pub type Erasure = gone | kept | refused

// Erases an afternoon and its starts. It's kept if it has a ride that the player hasn't `seen`.
pub fn erase(key: Str, seen: Saved) -> Erasure {
  // The starts go only once the rides have.
  claim before note_starts(whose, _) { whose == key and erase_rides(key, seen) returned :gone }

  erasure = erase_rides(key, seen)
  if erasure == :gone { _ = note_starts(key, none) }
  erasure
}

fn erase_rides(key: Str, seen: Saved) -> Erasure {
  // No ride goes but those that were seen, unless the text has been set aside.
  claim before Storage.set(_, erased, _) {
    erased == key
      and any Storage.get(_, asked) returned found {
        asked == key
          and found is some(text)
          and (set_aside(key, text) returned true or any noted_starts(whose) returned noted {
            whose == key and has_pushes(seen, text, noted)
          })
      }
  }

  text = Storage.get(:local, key) else return :gone
  match make_way(key, text, seen) {
    :clear => if Storage.set(:local, key, none) { :gone } else { :refused }
    :has_other_rides => :kept
    :no_room => :refused
  }
}

spec fn has_pushes(saved: Saved, text: Str, noted: Starts) -> Bool {
  there = json.try_decode<Saved>(text)?.with_editions(noted) else return false
  there.rides.size <= saved.rides.size
    and every i in 0..there.rides.size { start_alike(there.rides[i], saved.rides[i]) }
}

type Way = clear | has_other_rides | no_room

// Gets a text ready to be replaced or erased. It may go if `saved` has all of its rides. A spoiled
// one may go too, once this has set it aside.
fn make_way(key: Str, text: Str, saved: Saved) -> Way {
  match read(key, text) {
    some(there) => if saved.goes_on_from(there.saved) { :clear } else { :has_other_rides }
    none => if set_aside(key, text) { :clear } else { :no_room }
  }
}

// Keeps a copy of a text, under a key that no earlier one has taken.
fn set_aside(key: Str, text: Str) -> Bool {
  claim before Storage.set_if_unchanged(_, _, replaced, value) {
    replaced is none and value == text
  }

  claim if result {
    Storage.set_if_unchanged returned true or any Storage.get(_, _) returned found { found == text }
  }

  var place = "{key}{aside}"
  while Storage.get(:local, place) is some(there) {
    if there == text { return true }
    place.add(aside)
  }

  Storage.set_if_unchanged(:local, place, none, text)
}
