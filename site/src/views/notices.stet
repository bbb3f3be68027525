// What has gone wrong with saving. These have a row of their own, so they cover nothing, and
// needn't be dismissed.
import ../game
import ../sound

pub view Notices() {
  <div class="notices">
    if game.shelf.has_failed {
      // The key has a screen reader say it again after each ride.
      <p class="alert warning" role="alert" key={game.afternoon.rides.size}>
        "The afternoon couldn't be saved. Its latest changes will be lost when you leave."
      </p>
    }
    if game.shelf.has_unreadable {
      <p class="alert warning" role="alert">
        if game.shelf.has_started_afresh {
          "The earlier afternoon couldn't be read, so this is a new one."
        } else {
          "An afternoon couldn't be read, and has been set aside."
        }
      </p>
    }
    if sound.is_unsaved and not (game.shelf.has_failed or game.shelf.has_unreadable) {
      <p class="alert warning" role="alert">"Your choice of sound won't be remembered."</p>
    }
  </div>
}
