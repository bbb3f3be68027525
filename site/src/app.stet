import ./views/controls { Controls }
import ./game
import ./views/gauges { Gauges }
import ./views/progress { Progress, Report }
import ./views/stage { Stage }
import ./views/toolbar { Toolbar }

view Page() {
  <main class="light">
    <div class="stage">
      <Stage/>
      <Progress/>
      <Toolbar/>
      if game.phase != :aiming { <Gauges/> }
      <Report/>
    </div>
    <Controls/>
  </main>
}
