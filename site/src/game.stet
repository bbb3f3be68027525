// The page's state: the afternoon so far, the next push, and the ride that's being shown.
import storage
import ./rules/afternoon { Afternoon, Saved }
import ./rules/goal { Relative }
import ./rules/push { Push }
import ./rules/ride { Ride }
import ./scene/playback { Playback }
import ./words

pub type Phase = aiming | riding | arrived

// This curves to Grandma, so that one press shows what the page is about.
const first_push = Push { speed: 13.0, lean: -3.0 }

live saved =
  storage.slot("afternoon", Saved { rides: [] }, shows_notice: false, on.outside_change: catch_up())

// This holds from a save that fails until one that works.
pub live is_unsaved = @saved.has_failed

// The page opened on a save that it couldn't read, and she hasn't been let go since.
pub var has_started_afresh = @saved.is_unreadable

// What the saved pushes really came to.
var record = @saved.value.ridden_again(Afternoon(:green))

tested claim @record.rides.map(ride => ride.push) == @saved.value.rides.map(ride => ride.push)

pub var push = @record.rides.last()?.push else first_push

var playing: Playback? = none

// A ride is recorded as it starts, so a reload can't undo a fall. This is shown until the ride is
// over, so as not to give its end away.
var before_ride = Afternoon(:green)

// What to say once the ride that's being shown is over.
pub var postscript = ""

// The family gathers just when the page says that she can ride.
tested claim if @playing is some(shown) {
  shown.is_finale == @postscript.ends_with("She can ride!")
}

pub live phase: Phase = match @playing {
  none => :aiming
  some(shown) => if shown.is_over() { :arrived } else { :riding }
}

pub live afternoon = if @phase == :riding { @before_ride } else { @record }

// Whatever another tab does, only rides that are in the record are counted, listed or shown, and
// the report speaks of the goal only as it now stands.
tested claim @record.rides.starts_with(@afternoon.rides)

tested claim if @playing is some(shown) {
  @record.rides.any(ride => ride.push == shown.ride.push and ride.goal == shown.ride.goal)
}

tested claim if @playing is not none and Relative.all.any(one => @postscript.contains(one.title)) {
  @postscript == words.next_step(@record)
}

live ready = Playback(Ride(@record.park, @push, @record.goal()))
pub live playback = @playing else @ready

// Takes in what another tab has saved, which may have overtaken the ride that's being shown.
fn catch_up() {
  latest = @saved.value.ridden_again(@record)
  if not latest.rides.starts_with(@record.rides) {
    @playing = none
  } else if latest.rides.size > @record.rides.size {
    if edit @playing is some(shown) { shown.is_finale = false }
    @postscript = "The afternoon has gone on in another tab."
  }

  @record = latest
}

// Once she's been let go, it's too late to change the push.
pub fn choose(take next: Push) {
  if @phase == :riding { return }
  @push = next
  @playing = none
}

// Does whatever the main button offers.
pub fn go_on() {
  match @phase {
    :aiming => let_go()
    :riding => if edit @playing is some(shown) { shown.seconds = shown.ride.seconds() }
    :arrived => @playing = none
  }
}

fn let_go() {
  (chosen, known) = (@push, @record)
  (before, ride, after) = @saved.change(it => {
    // Another tab may have saved a ride that this one hasn't heard of yet.
    found = it.ridden_again(known)
    var latest = found
    taken = latest.let_go(chosen)
    it = latest.saved()
    (found, taken, latest)
  })

  @has_started_afresh = false
  @before_ride = before
  @record = after
  @playing = Playback { ..Playback(ride), is_finale: @record.streak() == 2 }
  @postscript = words.next_step(@record)
}

// Shows a ride again without recording it, and leaves the controls at its push. The first is 1.
pub fn watch(number: Int) {
  claim never uses Storage.set

  entry = @record.rides.get(number - 1) else return
  @push = entry.push
  @before_ride = @record
  @playing = Playback(entry.replay(@record.park))
  @postscript = "That was a replay of ride {number}."
}

pub fn start_over() {
  @record = Afternoon(:green)
  @saved.set(@record.saved())
  @push = first_push
  @playing = none
}

pub fn pass_time(seconds: F64) {
  if edit @playing is some(shown) { shown.seconds += seconds }
}
