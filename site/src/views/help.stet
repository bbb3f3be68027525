// How to play, and why the bicycle stays up.
import widgets/dialog
import widgets/shortcuts
import ../rules/bicycle { steady_speed }
import ../rules/goal { Relative, catching_speed, latest_edition }
import ../rules/push { to_kmh }
import ../words
import ./keys

pub view Help(on.close) {
  <dialog.Dialog class="help" aria-label="How it works" on.close={on.close()}>
    <h2 tabindex="-1" autofocus>"Nobody is steering"</h2>
    <p>
      "When a rolling bicycle tips, its front wheel turns the same way, and that brings the "
      "wheels back underneath. From about {words.whole_speed(to_kmh(steady_speed))}, each weave "
      "dies away. Any slower, and each is wider than the last."
    </p>
    <ul>
      <li>
        <b>"Aim"</b>" by dragging on the park, or with the sliders. A lean sends her round a curve."
      </li>
      <li>
        <b>"Read the ground."</b>
        " The path is quick, and grass and sand drain her speed. Arrows point down the slopes that give it back."
      </li>
      <li>
        <b>"Arrive gently."</b>
        " Aunt Rosa and Uncle Ben can catch her at up to {limit_of(:aunt)}, and the others at up to "
        "{limit_of(:grandma)}. The hedge is soft at any speed."
      </li>
      <li><b>"Two safe rides in a row"</b>" move the goal farther away."</li>
      <li>
        <b>"Try another park"</b>
        " with a new afternoon. The Album keeps the earlier ones, and marks each park's best."
      </li>
    </ul>
    <shortcuts.Sheet commands={keys.commands}/>
    <footer class="row">
      <button class="primary end" on.click={on.close()}>"Back to the park"</button>
    </footer>
  </dialog.Dialog>
}

fn limit_of(relative: Relative) -> Text {
  words.whole_speed(to_kmh(catching_speed(relative, latest_edition)))
}
