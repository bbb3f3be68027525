// The three choices, and the button that lets go.
import browser
import ../game { Phase }
import ../rules/push { deepest_lean, fastest, slowest, widest_heading }
import ../words
import ./keys

// How the names of the keys that move a slider begin.
const sliding_keys = ["Arrow", "Page", "Home", "End"]

table offer(phase: Phase) -> Str {
  :aiming  => "Let go"
  :riding  => "Skip to the end"
  :arrived => "Next ride"
}

pub view Controls() {
  live push = game.push

  <footer class="controls">
    <Slider
      label="Heading"
      reading={words.heading(@push.heading)}
      amount={@push.heading}
      min={-widest_heading}
      max={widest_heading}
      step="0.5"
      on.slide={game.choose(@push.with_heading(value))}
    />
    <Slider
      label="Speed"
      reading={words.speed(@push.speed)}
      amount={@push.speed}
      min={slowest}
      max={fastest}
      step="0.5"
      on.slide={game.choose(@push.with_speed(value))}
    />
    <Slider
      label="Lean"
      reading={words.lean(@push.lean)}
      amount={@push.lean}
      min={-deepest_lean}
      max={deepest_lean}
      step="0.1"
      on.slide={game.choose(@push.with_lean(value))}
    />
    // The second half of a double click would skip the ride that the first half began.
    <button
      class="go"
      class.primary={game.phase != :riding}
      on.click={if event.click_count <= 1 { game.go_on() }}
    >
      {offer(game.phase)}
    </button>
  </footer>
}

view Slider(label: Str, reading: Str, amount: F64, on.slide: F64, ...input) {
  live is_locked = game.phase == :riding

  // Locking a slider takes its focus away. It gets that back, unless the player has gone elsewhere.
  var is_in_use = false

  fn notice_leaving() {
    document.on_focusin(_ => if @is_locked { @is_in_use = false })
    document.on_pointerdown(_ => if @is_locked { @is_in_use = false })
  }

  fn press(event: KeyEvent) {
    if not sliding_keys.any(key => event.key.starts_with(key)) { return }

    // While a slider has the focus, the arrows move it, and aren't shortcuts.
    event.stop_propagation()
    if keys.is_held_over(event) { event.prevent_default() }
  }

  <label class="slider" on.mount={notice_leaving()}>
    <span>{label}</span>
    <b>{reading}</b>
    <input
      type="range"
      ...
      aria-label={label}
      aria-valuetext={reading}
      disabled={@is_locked}
      autofocus={@is_in_use and not @is_locked}
      value={amount}
      on.focus={@is_in_use = true}
      on.blur={if not @is_locked { @is_in_use = false }}
      on.keydown={press(event)}
      on.input={on.slide(value)}
    />
  </label>
}
