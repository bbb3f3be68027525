import ./views/controls { Controls }
import ./views/progress { Progress, Report }
import ./views/stage { Stage }

view Page() {
  <main class="light">
    <div class="stage">
      <Stage/>
      <Progress/>
      <Report/>
    </div>
    <Controls/>
  </main>
}
