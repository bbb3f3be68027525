import ./stage { Stage }

view Page() {
  <main class="light">
    <div class="stage"><Stage/></div>
  </main>
}
