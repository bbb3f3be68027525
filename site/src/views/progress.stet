// How the afternoon is going, and how the last ride went.
import ../game
import ../rules/goal { Outcome, Relative }
import ../words

pub view Progress() {
  live relative = game.afternoon.goal().relative
  live streak = game.afternoon.streak()

  <header class="panel progress">
    <hgroup>
      <h1>"Letting Go of the Bicycle"</h1>
      <p class="park {game.afternoon.park.name}">{words.park_title(game.afternoon.park)}</p>
    </hgroup>
    <p class="goal">
      <b>"{@relative.title}, {words.whole_distance(@relative.meters)} away "</b>
      <small>"Goal {Int(@relative) + 1} of {Relative.all.size}"</small>
    </p>
    <p class="streak">
      for needed in 1..=2 { <i class.made={@streak >= needed}></i> }
      "{@streak} of 2 safe rides in a row"
    </p>
    if game.afternoon.rides_to_learn() is some(rides) {
      <p><b>"She learned in {rides} rides."</b></p>
    }
    <ul class="tally" aria-label="Rides so far">
      for outcome in Outcome.all {
        <li class="outcome {outcome.name}">"{game.afternoon.count(outcome)} {outcome.name}"</li>
      }
    </ul>
  </header>
}

pub view Report() {
  live ride = game.playback.ride

  <div class="report" role="status">
    if game.phase == :arrived {
      <section class="panel">
        <h2 class="outcome {@ride.outcome.name}">{@ride.outcome.label}</h2>
        <p>{words.story(@ride)}</p>
        <p class="muted">
          {game.postscript}
          if game.is_new_best { <b>" It's this park's best afternoon."</b> }
        </p>
      </section>
    } else if game.phase == :aiming and game.afternoon.rides.is_empty() {
      <section class="panel">
        <h2>"You get one push."</h2>
        <p>
          "After that the bicycle balances itself, for as long as its speed lasts. Send her to Grandma's arms, or into the soft hedge."
        </p>
      </section>
    }
  </div>
}
