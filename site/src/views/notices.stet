// What has gone wrong with saving. These have a row of their own, so they cover nothing, and
// needn't be dismissed.
import ../game
import ../sound

pub view Notices() {
  <div class="notices">
    if game.is_unsaved {
      // The key has a screen reader say it again after each ride.
      <p class="alert warning" role="alert" key={game.afternoon.rides.size}>
        "The afternoon couldn't be saved. Its latest changes will be lost when you leave."
      </p>
    } else if game.has_started_afresh {
      <p class="alert warning" role="alert">
        "The earlier afternoon couldn't be read, so this is a new one."
      </p>
    } else if sound.is_unsaved {
      <p class="alert warning" role="alert">"Your choice of sound won't be remembered."</p>
    }
  </div>
}
