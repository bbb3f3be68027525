// The page's state: the afternoon so far, the next push, and the ride that's being shown.
import storage
import ./rules/afternoon { Afternoon }
import ./rules/push { Push }
import ./rules/ride { Ride }
import ./scene/playback { Playback }
import ./words

pub type Phase = aiming | riding | arrived

// This curves to Grandma, so that one press shows what the page is about.
const first_push = Push { speed: 13.0, lean: -3.0 }

live saved = storage.slot("afternoon", Afternoon())

pub var push = @saved.value.rides.last()?.push else first_push

var playing: Playback? = none

// A ride is recorded as it starts, so a reload can't undo a fall. This is shown until the ride is
// over, so as not to give its end away.
var before_ride = Afternoon()

// What to say once the ride that's being shown is over.
pub var postscript = ""

// The family gathers just when the page says that she can ride.
tested claim if @playing is some(shown) {
  shown.is_finale == @postscript.ends_with("She can ride!")
}

pub live phase: Phase = match @playing {
  none => :aiming
  some(shown) => if shown.is_over() { :arrived } else { :riding }
}

pub live afternoon = if @phase == :riding { @before_ride } else { @saved.value }

live ready = Playback(Ride(@push, @saved.value.goal()))
pub live playback = @playing else @ready

// Once she's been let go, it's too late to change the push.
pub fn choose(take next: Push) {
  if @phase == :riding { return }
  @push = next
  @playing = none
}

// Does whatever the main button offers.
pub fn go_on() {
  match @phase {
    :aiming => let_go()
    :riding => if edit @playing is some(shown) { shown.seconds = shown.ride.seconds() }
    :arrived => @playing = none
  }
}

fn let_go() {
  chosen = @push
  @before_ride = @saved.value
  ride = @saved.change(it => it.let_go(chosen))
  @playing = Playback { ..Playback(ride), is_finale: @saved.value.streak() == 2 }
  @postscript = words.next_step(@saved.value)
}

// Shows a ride again without recording it, and leaves the controls at its push. The first is 1.
pub fn watch(number: Int) {
  entry = @saved.value.rides.get(number - 1) else return
  @push = entry.push
  @before_ride = @saved.value
  @playing = Playback(entry.replay())
  @postscript = "That was a replay of ride {number}."
}

pub fn start_over() {
  @saved.set(Afternoon())
  @push = first_push
  @playing = none
}

pub fn pass_time(seconds: F64) {
  if edit @playing is some(shown) { shown.seconds += seconds }
}
