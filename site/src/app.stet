import ./views/controls { Controls }
import ./game
import ./views/diary { Diary }
import widgets/dialog
import ./views/gauges { Gauges }
import ./views/progress { Progress, Report }
import ./views/stage { Stage }
import ./views/toolbar { Toolbar }

// The afternoon is never cleared unless the player has agreed.
claim before game.start_over() { dialog.confirm returned true }

view Page() {
  var shows_diary = false

  <main class="light">
    <div class="stage">
      <Stage/>
      <Progress/>
      <Toolbar on.open_diary={@shows_diary = true}/>
      if game.phase != :aiming { <Gauges/> }
      <Report/>
    </div>
    <Controls/>
    if @shows_diary { <Diary on.close={@shows_diary = false}/> }
    <dialog.ConfirmDialog/>
  </main>
}
