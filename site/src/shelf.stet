// What one tab knows of the stored afternoons, and when it saves them. local_storage.stet has how.
// An afternoon with no rides has nothing to save, so it's gone once it's no longer the present one.
import ./local_storage { Backup, id_at, key_of }
import ./rules/album { Id }
import ./rules/park { Park }
import ./rules/saves { Saved }

// What one tab knows of the storage, along with the changes that it couldn't save there.
pub type Shelf {
  pub readonly present: Id = album.first,
  // This holds from a change that couldn't be saved until everything has been.
  pub readonly has_failed: Bool = false,
  // An afternoon couldn't be read, and no ride has been recorded here since.
  pub readonly has_unreadable: Bool = false,
  // The present afternoon stands in for one that couldn't be read.
  pub readonly has_started_afresh: Bool = false,
  afternoons: Map<Id, Saved> = Map(),
  // What each key held when it was last read, so that only a changed one is decoded again.
  texts: Map<Text, Text> = Map(),
  // The keys whose texts have been spoiled. This tab saves any copy that it has of those, unless
  // the key goes first.
  spoiled: Set<Text> = Set(),
  unsaved: Set<Id> = Set(),
  is_present_unsaved: Bool = false,
}

pub fn Shelf.new() -> Shelf {
  var shelf = Shelf {}
  shelf.catch_up()
  shelf
}

// The afternoons that have a ride, the latest begun first.
pub fn Shelf.listed(self) -> List<Id> {
  album.latest_first(@afternoons.keys().filter(id => not @afternoons[id].rides.is_empty()))
}

pub fn Shelf.saved(self, id: Id) -> Saved { @afternoons.get(id) else Saved { rides: [] } }

// Takes in what other tabs have saved, and then copies whatever of that could otherwise be lost.
// It saves none of this tab's own changes.
pub fn Shelf.catch_up(edit self) {
  for backup in @take_in() { local_storage.back_up(backup) }
}

// This tab's unsaved changes stand, and so does its copy of an afternoon whose text has been
// spoiled since it was read. Returns the backups that the changed texts need.
fn Shelf.take_in(edit self) -> List<Backup> {
  claim never uses Storage.set

  var backups = List<Backup>()
  texts = local_storage.afternoon_texts()
  for key, text in texts {
    if @texts.get(key) == text { continue }
    if id_at(key) is some(id) and local_storage.read(key, text) is some(reading) {
      if reading.lacks_starts() { backups.push(:starts(key, reading.saved.starts())) }
      @take_in_save(id, reading.saved)
    } else {
      @spoiled.add(key)
      if @is_lost(key) and text != local_storage.placeholder {
        @has_unreadable = true
        backups.push(:spoiled(key, text))
      }
    }
  }

  unsaved = @unsaved
  @afternoons.retain((id, _) => unsaved.has(id) or texts.has(key_of(id)))
  @spoiled.retain(key => texts.has(key))
  @texts = texts
  if not @is_present_unsaved { @find_present() }
  backups
}

fn Shelf.take_in_save(edit self, id: Id, saved: Saved) {
  // A tab that was behind may have saved a shorter copy over the spoiled text.
  (key, ours) = (key_of(id), @saved(id))
  if @spoiled.has(key) and ours.rides.size > saved.rides.size and ours.goes_on_from(saved) {
    return
  }

  _ = @spoiled.swap_remove(key)
  if not @unsaved.has(id) { @afternoons[id] = saved }
}

fn Shelf.is_lost(self, key: Str) -> Bool {
  @spoiled.has(key) and not (id_at(key) is some(id) and @afternoons.has(id))
}

fn Shelf.find_present(edit self) {
  latest = @listed().first() else album.first
  key = local_storage.key_of_present() else key_of(latest)
  @has_started_afresh = @is_lost(key)

  // The clock is left out, so that every tab begins the same new afternoon.
  @present = if @has_started_afresh { @new_id(:green, 0) } else { id_at(key) else latest }
}

fn Shelf.new_id(self, park: Park, now: Int) -> Id {
  Id.after(@texts.keys().filter_map(key => id_at(key)) + @afternoons.keys(), park, now)
}

pub fn Shelf.begin(edit self, park: Park, now: Int) {
  @catch_up()
  @turn_to(@new_id(park, max(now, @present.begun + 1)))
}

// This does nothing if another tab has removed that afternoon.
pub fn Shelf.go_on_with(edit self, id: Id) {
  @catch_up()
  if @afternoons.has(id) and id != @present { @turn_to(id) }
}

fn Shelf.turn_to(edit self, id: Id) {
  (@present, @is_present_unsaved, @has_started_afresh) = (id, true, false)
  @save()
}

// Saves the present afternoon, which has had another ride.
pub fn Shelf.record(edit self, take saved: Saved) {
  @afternoons[@present] = saved
  @unsaved.add(@present)
  @turn_to(@present)

  // A spoiled text has stayed in its place until now, so that a reload would tell of it again.
  @has_unreadable = false
  if @is_present_unsaved { return }
  for key in @spoiled {
    if @is_lost(key) { local_storage.leave_placeholder(key) }
  }
}

// Removes just the rides that the player has `seen`. So an afternoon stays if another tab has
// ridden in it since, or has made it the present one.
pub fn Shelf.remove(edit self, id: Id, seen: Saved) {
  @catch_up()
  if id == @present or not @afternoons.has(id) or not seen.goes_on_from(@saved(id)) { return }
  if local_storage.erase(key_of(id), seen) == :refused {
    @has_failed = true
    return
  }

  _ = @afternoons.swap_remove(id)
  @forget_change(id)
  @save()
  @catch_up()
}

// Tries every change that hasn't been saved yet, and every good copy of a spoiled afternoon.
fn Shelf.save(edit self) {
  if @is_present_unsaved {
    @is_present_unsaved = not local_storage.name_present(key_of(@present))
  }

  @has_failed = @is_present_unsaved
  for id in @afternoons.keys() {
    if not (@unsaved.has(id) or @spoiled.has(key_of(id))) { continue }
    if local_storage.store(key_of(id), @saved(id)) {
      @forget_change(id)
    } else {
      @has_failed = true
    }
  }
}

// From now on this afternoon is whatever the storage says, which has to be read afresh.
fn Shelf.forget_change(edit self, id: Id) {
  _ = @unsaved.swap_remove(id)
  _ = @texts.swap_remove(key_of(id))
}
