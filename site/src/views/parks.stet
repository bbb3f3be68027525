// The button that starts a new afternoon, and its choice of parks.
import widgets/dialog
import ../game
import ../rules/park { Park }
import ../words

pub view NewAfternoon(on.begin) {
  var is_choosing = false

  fn begin(park: Park) {
    game.begin(park)
    @is_choosing = false
    on.begin()
  }

  <button on.click={@is_choosing = true}>"New afternoon"</button>
  if @is_choosing {
    <dialog.Dialog class="parks" aria-label="Choose a park" on.close={@is_choosing = false}>
      <h2>"Where shall she ride?"</h2>
      <p class="muted">"She begins again with Grandma. Her other afternoons stay in the Album."</p>
      for park in Park.all {
        <button
          class="plain {park.name}"
          aria-label={words.park_title(park)}
          aria-describedby="about-{park.name}"
          on.click={begin(park)}
        >
          <b class="park">{words.park_title(park)}</b>
          <span id="about-{park.name}">{words.about(park)}</span>
        </button>
      }
      <footer class="row">
        <button class="end" on.click={@is_choosing = false}>"Cancel"</button>
      </footer>
    </dialog.Dialog>
  }
}
