// Every afternoon that has a ride, for the player to go on with or remove.
import fields
import icons { Icon }
import extra/data_table { actions_column, column }
import widgets/dialog
import ../game
import ../local_storage { key_of }
import ../rules/album { Leaf }
import ../rules/goal { Outcome }
import ../rules/park { Park }
import ../words
import ./parks { NewAfternoon }

// The table asks for plain rows, so each of these stands for the leaf at that position.
data Line { position: Int, key: Text }

Line is fields.Fields

pub view Album(on.close) {
  live lines =
    List.filled_by(game.leaves.size, i => Line { position: i, key: key_of(game.leaves[i].id) })
  live columns = [
    column("park", "Park", has_data: false),
    column("rides", "Rides", has_data: false),
    column("progress", "Progress", has_data: false),
    actions_column("Actions", width: 124),
  ]
  live table = data_table.table(@lines, line => line.key, @columns)

  task fill_in {
    run while game.next_to_ride(Park.all) is not none

    await game.ride_again(Park.all)
  }

  fn go_on(leaf: Leaf) {
    game.go_on_with(leaf.id)
    on.close()
  }

  action remove(leaf: Leaf) {
    skip if running

    seen = game.shelf.saved(leaf.id)
    rides = seen.rides.size.with_noun("ride", "rides")
    if await dialog.confirm(
      "Remove this afternoon?",
      detail: "{words.park_title(leaf.id.park)}, with {rides}. It can't be brought back.",
      accept: "Remove",
      is_destructive: true,
    ) {
      game.remove(leaf.id, seen)
    }
  }

  <dialog.Dialog class="album" aria-label="The Album" on.close={on.close()}>
    <h2>"The Album"</h2>
    <p class="muted">
      "A park's best afternoon is the one in which she learned in the fewest rides. "
      "Catches break a tie."
    </p>
    <data_table.Table
      table={@table}
      label="Afternoons"
      empty="There are none yet. An afternoon is kept from its first ride."
      style.max-height="55dvh"
    >
      view cell(line, field) {
        leaf = game.leaves.get(line.position) else return
        <Cell
          leaf={leaf}
          number={game.leaves.size - line.position}
          field={field}
          on.go_on={go_on(leaf)}
          on.remove={remove(leaf)}
        />
      }
    </data_table.Table>
    if @table.page_count > 1 { <data_table.Footer table={@table}/> }
    <footer class="row">
      <NewAfternoon on.begin={on.close()}/>
      <button class="primary end" autofocus on.click={on.close()}>"Back to the park"</button>
    </footer>
  </dialog.Dialog>
}

// The earliest afternoon's `number` is 1.
view Cell(leaf: Leaf, number: Int, field: Str, on.go_on, on.remove) {
  match field {
    "park" => <div class="row">
      <b class="park {leaf.id.park.name}">{words.park_title(leaf.id.park)}</b>
      if game.best_ones.has(leaf.id) { <span class="badge success">"Best"</span> }
      if leaf.id == game.shelf.present { <span class="badge primary">"Present"</span> }
    </div>
    "rides" => if leaf.afternoon is some(afternoon) {
      <div class="counts">
        for outcome in Outcome.all {
          <span class="outcome {outcome.name}">"{afternoon.count(outcome)} {outcome.name} "</span>
        }
      </div>
    } else {
      <span class="muted">"Counting…"</span>
    }
    "progress" => if leaf.afternoon is some(afternoon) { {words.progress(afternoon)} }
    else => <div class="choices">
      <button class="small" aria-label="Go on with afternoon {number}" on.click={on.go_on()}>
        "Go on"
      </button>
      if leaf.id != game.shelf.present {
        <button
          class="icon ghost small"
          aria-label="Remove afternoon {number}"
          on.click={on.remove()}
        >
          <Icon name={icons.trash}/>
        </button>
      }
    </div>
  }
}
