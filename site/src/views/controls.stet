// The three choices, and the button that lets go.
import ../game { Phase }
import ../rules/push { deepest_lean, fastest, slowest, widest_heading }
import ../words

table offer(phase: Phase) -> Str {
  :aiming  => "Let go"
  :riding  => "Skip to the end"
  :arrived => "Next ride"
}

pub view Controls() {
  live push = game.push

  <footer class="controls">
    <Slider
      label="Heading"
      reading={words.heading(@push.heading)}
      amount={@push.heading}
      min={-widest_heading}
      max={widest_heading}
      step="0.5"
      on.slide={game.choose(@push.with_heading(value))}
    />
    <Slider
      label="Speed"
      reading={words.speed(@push.speed)}
      amount={@push.speed}
      min={slowest}
      max={fastest}
      step="0.5"
      on.slide={game.choose(@push.with_speed(value))}
    />
    <Slider
      label="Lean"
      reading={words.lean(@push.lean)}
      amount={@push.lean}
      min={-deepest_lean}
      max={deepest_lean}
      step="0.1"
      on.slide={game.choose(@push.with_lean(value))}
    />
    // The second half of a double click would skip the ride that the first half began.
    <button
      class="go"
      class.primary={game.phase != :riding}
      on.click={if event.click_count <= 1 { game.go_on() }}
    >
      {offer(game.phase)}
    </button>
  </footer>
}

// While a slider has the focus, the arrows move it, and aren't shortcuts.
view Slider(label: Str, reading: Str, amount: F64, on.slide: F64, ...input) {
  <label class="slider">
    <span>{label}</span>
    <b>{reading}</b>
    <input
      type="range"
      ...
      aria-label={label}
      aria-valuetext={reading}
      disabled={game.phase == :riding}
      value={amount}
      on.keydown={if event.key.starts_with("Arrow") { event.stop_propagation() }}
      on.input={on.slide(value)}
    />
  </label>
}
