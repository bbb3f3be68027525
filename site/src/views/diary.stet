// Every ride of the afternoon, each of which can be watched again.
import fields
import icons { Icon }
import extra/data_table { actions_column, column }
import widgets/dialog
import ../game
import ../rules/afternoon { Entry }
import ../rules/goal { Outcome, Relative }
import ../words
import ./parks { NewAfternoon }

data Line {
  number: Int,
  outcome: Outcome,
  relative: Relative,
  meters: F64,
  heading: F64,
  speed: F64,
  lean: F64,
}

Line is fields.Fields

fn Line.new(number: Int, entry: Entry) -> Line {
  Line {
    number,
    outcome: entry.outcome,
    relative: entry.goal.relative,
    meters: entry.meters,
    heading: entry.push.heading,
    speed: entry.push.speed,
    lean: entry.push.lean,
  }
}

pub view Diary(on.close) {
  live rides = game.afternoon.rides
  live lines = List.filled_by(@rides.size, i => Line(i + 1, @rides[i]))
  live columns = [
    column("number", "Ride"),
    column("outcome", "Ending", cell_class: "card-top"),
    column("relative", "Toward"),
    column("meters", "Rolled"),
    column("heading", "Heading"),
    column("speed", "Speed"),
    column("lean", "Lean"),
    actions_column("Watch again"),
  ]
  live table = data_table.table(@lines, line => "{line.number}", @columns, default_sort: "-number")

  fn watch(number: Int) {
    game.watch(number)
    on.close()
  }

  <dialog.Dialog class="diary" aria-label="The afternoon's rides" on.close={on.close()}>
    <h2>"The afternoon's rides"</h2>
    <data_table.Table
      table={@table}
      label="Rides"
      empty="There are none yet. Give her a push."
      style.max-height="55dvh"
    >
      view cell(line, field) {
        <Cell line={line} field={field} on.watch={watch(line.number)}/>
      }
    </data_table.Table>
    if @table.page_count > 1 { <data_table.Footer table={@table}/> }
    <footer class="row">
      <NewAfternoon on.begin={on.close()}/>
      <button class="primary end" autofocus on.click={on.close()}>"Back to the park"</button>
    </footer>
  </dialog.Dialog>
}

view Cell(line: Line, field: Str, on.watch) {
  match field {
    "number" => "{line.number}"
    "outcome" => <span class="outcome {line.outcome.name}">{line.outcome.label}</span>
    "relative" => "{line.relative.title}"
    "meters" => "{words.distance(line.meters)}"
    "heading" => "{words.heading(line.heading)}"
    "speed" => "{words.speed(line.speed)}"
    "lean" => "{words.lean(line.lean)}"
    else => <button
      class="icon ghost small"
      aria-label="Watch ride {line.number} again"
      on.click={on.watch()}
    >
      <Icon name={icons.play}/>
    </button>
  }
}
