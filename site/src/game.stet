// The page's state: the afternoons so far, the next push, and the ride that's being shown.
import storage
import ./local_storage { key_prefix }
import ./rules/afternoon { Afternoon }
import ./rules/album { Id, Leaf }
import ./rules/goal { Relative }
import ./rules/park { Park }
import ./rules/push { Push, opening_push }
import ./rules/ride { Ride }
import ./rules/saves { Saved }
import ./scene/playback { Playback }
import ./shelf { Shelf }
import ./words

pub type Phase = aiming | riding | arrived

// Riding this many again takes up to about two frames.
const rides_a_step = 20

pub var shelf = Shelf()
live other_tabs = storage.watch(key_prefix, on.outside_change: catch_up())

// What the present afternoon's saved pushes really came to.
var record = @shelf.saved(@shelf.present).ridden_again(Afternoon(@shelf.present.park))

tested claim @record.park == @shelf.present.park

tested claim @record.rides.map(ride => (ride.push, ride.edition))
  == @shelf.saved(@shelf.present).rides.map(ride => (ride.push, ride.edition))

// The other afternoons, as far as they've been ridden again. That's put off until they're wanted.
var others = Map<Id, Afternoon>()

pub var push = last_push(@record)

fn last_push(known: Afternoon) -> Push { known.rides.last()?.push else opening_push }

var playing: Playback? = none

// A ride is recorded as it starts, so a reload can't undo a fall. This is shown until the ride is
// over, so as not to give its end away.
var before_ride = Afternoon(:green)

// What to say once the ride that's being shown is over.
pub var postscript = ""

// The family gathers just when the page says that she can ride.
tested claim if @playing is some(shown) {
  shown.is_finale == @postscript.ends_with("She can ride!")
}

pub live phase: Phase = match @playing {
  none => :aiming
  some(shown) => if shown.is_over() { :arrived } else { :riding }
}

pub live afternoon = if @phase == :riding { @before_ride } else { @record }

// Whatever another tab does, only rides that are in the record are counted, listed or shown, and
// the report speaks of the goal only as it now stands.
tested claim @record.rides.starts_with(@afternoon.rides)

tested claim if @playing is some(shown) {
  shown.ride.park == @record.park
    and @record.rides.any(
      ride => (ride.push, ride.goal, ride.edition)
        == (shown.ride.push, shown.ride.goal, shown.ride.edition)
    )
}

tested claim if @playing is not none and Relative.all.any(one => @postscript.contains(one.title)) {
  @postscript == words.next_step(@record)
}

pub live leaves = @shelf.listed().map(id => Leaf { id, afternoon: as_shown(id) })

fn as_shown(id: Id) -> Afternoon? {
  if id == @shelf.present { return @afternoon }
  (known, saved) = (try @others.get(id), @shelf.saved(id))
  if known.rides.size == saved.rides.size and saved.goes_on_from(Saved(known)) {
    known
  } else {
    none
  }
}

pub live best_ones = Park.all.filter_map(park => album.best(@leaves, park))

live is_learning_ride =
  (@playing?.is_finale else false) and @record.rides_to_learn() == @record.rides.size

pub live is_new_best = @is_learning_ride and @best_ones.has(@shelf.present)

// The report needs the park's other afternoons, to say whether this is the best of them.
task ride_rivals {
  run while @is_learning_ride and next_to_ride([@record.park]) is not none

  await ride_again([@record.park])
}

pub fn next_to_ride(parks: [Park]) -> Id? {
  @leaves.first_where(leaf => leaf.afternoon is none and parks.has(leaf.id.park))?.id
}

// Rides these parks' other afternoons again, in steps, since all at once would freeze the page.
pub fn ride_again(parks: [Park]) {
  loop {
    await sleep(1ms)
    id = next_to_ride(parks) else return
    (known, rides) = (@others.get(id) else Afternoon(id.park), @shelf.saved(id).rides)
    start = Saved { rides: rides[..min(known.rides.size + rides_a_step, rides.size)] }
    @others[id] = start.ridden_again(known)
  }
}

live ready = Playback(Ride(@record.park, @push, @record.goal()))
pub live playback = @playing else @ready

// Takes in what another tab has saved.
fn catch_up() {
  was = @shelf.present
  @shelf.catch_up()
  follow_shelf(was)
}

// The shelf may have turned from the afternoon that `was` the present one, or have overtaken the
// ride that's being shown.
fn follow_shelf(was: Id) {
  (present, saved) = (@shelf.present, @shelf.saved(@shelf.present))
  if present != was {
    @others[was] = @record
    @record = saved.ridden_again(@others.swap_remove(present) else Afternoon(present.park))
    @push = last_push(@record)
    @playing = none
    return
  }

  latest = saved.ridden_again(@record)
  if not latest.rides.starts_with(@record.rides) {
    @playing = none
  } else if latest.rides.size > @record.rides.size {
    if edit @playing is some(shown) { shown.is_finale = false }
    @postscript = "The afternoon has gone on in another tab."
  }

  @record = latest
}

// Once she's been let go, it's too late to change the push.
pub fn choose(take next: Push) {
  if @phase == :riding { return }
  @push = next
  @playing = none
}

// Does whatever the main button offers.
pub fn go_on() {
  match @phase {
    :aiming => let_go()
    :riding => if edit @playing is some(shown) { shown.seconds = shown.ride.seconds() }
    :arrived => @playing = none
  }
}

fn let_go() {
  // Another tab may have saved something that this one hasn't heard of yet.
  chosen = @push
  catch_up()
  @push = chosen

  @before_ride = @record
  ride = @record.let_go(chosen)
  @shelf.record(Saved(@record))
  @playing = Playback { ..Playback(ride), is_finale: @record.streak() == 2 }
  @postscript = words.next_step(@record)
}

// Shows a ride again without recording it, and leaves the controls at its push. The first is 1.
pub fn watch(number: Int) {
  claim never uses Storage.set

  entry = @record.rides.get(number - 1) else return
  @push = entry.push
  @before_ride = @record
  @playing = Playback(entry.replay(@record.park))
  @postscript = "That was a replay of ride {number}."
}

pub fn begin(park: Park) {
  was = @shelf.present
  @shelf.begin(park, Clock.now().ms())
  follow_shelf(was)
}

pub fn go_on_with(id: Id) {
  was = @shelf.present
  @shelf.go_on_with(id)
  follow_shelf(was)
}

// `seen` is the afternoon as it was when the player was asked.
pub fn remove(id: Id, seen: Saved) {
  was = @shelf.present
  @shelf.remove(id, seen)
  _ = @others.swap_remove(id)
  follow_shelf(was)
}

pub fn pass_time(seconds: F64) {
  if edit @playing is some(shown) { shown.seconds += seconds }
}
