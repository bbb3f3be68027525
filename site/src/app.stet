import widgets/dialog
import ./game
import ./local_storage
import ./shelf
import ./sound
import ./views/album { Album }
import ./views/controls { Controls }
import ./views/diary { Diary }
import ./views/gauges { Gauges }
import ./views/help { Help }
import ./views/keys
import ./views/notices { Notices }
import ./views/presses
import ./views/progress { Progress, Report }
import ./views/stage { Stage }
import ./views/toolbar { Toolbar }

// An afternoon is never removed unless the player has agreed.
claim before shelf.Shelf.remove(_, _, _) { dialog.confirm returned true }
claim never uses local_storage.erase_rides except [shelf.Shelf.remove]

// Every save goes through one of these.
claim never uses Storage.set except [
  local_storage.store,
  local_storage.erase_rides,
  local_storage.set_aside,
  local_storage.leave_placeholder,
  local_storage.name_present,
  local_storage.note_starts,
  sound.toggle,
]

// No other code goes round the shelf to call those.
claim never uses Storage.set except [
  shelf.Shelf.catch_up,
  shelf.Shelf.save,
  shelf.Shelf.record,
  shelf.Shelf.remove,
  sound.toggle,
]

// The shelf saves only for one of these.
claim never uses shelf.Shelf.save except [game.let_go, game.begin, game.go_on_with, game.remove]

view Page() {
  var shows_diary = false
  var shows_album = false
  var shows_help = false

  <main class="light" on.mount={presses.guard()} on.keydown={keys.press(event)}>
    <div class="stage">
      <Stage/>
      <Progress/>
      <Toolbar
        on.open_diary={@shows_diary = true}
        on.open_album={@shows_album = true}
        on.open_help={@shows_help = true}
      />
      if game.phase != :aiming { <Gauges/> }
      <Report/>
    </div>
    <Notices/>
    <Controls/>
    if @shows_diary { <Diary on.close={@shows_diary = false}/> }
    if @shows_album { <Album on.close={@shows_album = false}/> }
    if @shows_help { <Help on.close={@shows_help = false}/> }
    <dialog.ConfirmDialog/>
  </main>
}
