import ./views/controls { Controls }
import ./views/progress { Progress, Report }
import ./views/stage { Stage }
import ./views/toolbar { Toolbar }

view Page() {
  <main class="light">
    <div class="stage">
      <Stage/>
      <Progress/>
      <Toolbar/>
      <Report/>
    </div>
    <Controls/>
  </main>
}
