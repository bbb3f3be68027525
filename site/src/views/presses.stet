// Drops the second half of a double press that has closed a dialog. The page's runtime would drop
// only its click, and by then it has moved a slider, aimed her, or taken the focus.
import browser
import vectors { vec2 }
import ../rules/park { Point }

// The most pixels between the halves of a double press.
const slop = 100.0

data Press { dialog: Element, place: Point }

// A click in a dialog or just outside it, for as long as another press could double it.
var first_half: Press? = none

// Whether the latest press is such a second half.
var is_dropping = false

pub fn guard() {
  document.on_pointerdown(event => begin_press(event), capture: true)
  document.on_mousedown(event => if @is_dropping { event.prevent_default() }, capture: true)
  document.on_touchstart(event => if @is_dropping { event.prevent_default() }, passive: false)
  document.on_click(event => end_press(event), capture: true)
}

fn begin_press(event: browser.PointerEvent) {
  // A quick press on a button somewhere else is meant.
  @is_dropping = @first_half is some(first)
    and not first.dialog.is_connected
    and ((place_of(event) - first.place).length() <= slop
      or event.target?.as<Element>()?.closest("button") is none)
  if @is_dropping { event.stop_propagation() } else { @first_half = none }
}

fn end_press(click: browser.PointerEvent) {
  // A key's click has no count.
  if click.detail == 0 { return }
  if @is_dropping {
    click.prevent_default()
    click.stop_propagation()
  } else if click.target?.as<Element>()?.closest("dialog") is some(dialog) {
    remember(Press { dialog, place: place_of(click) })
  }
}

fn place_of(event: browser.PointerEvent) -> Point { vec2(event.client_x, event.client_y) }

action remember(press: Press) {
  restart if running

  @first_half = press

  // Going on with a long afternoon holds the page up, and that time doesn't count.
  _ = await Window.next_frame()
  await sleep(500ms)
  @first_half = none
}
