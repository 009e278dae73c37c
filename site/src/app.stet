import ./panels/warning { Warning }
import ./stage { Stage }

view Page() {
  <main class="game dark">
    <div class="stage"><Stage/></div>
    <div class="panel">
      <h1>"Safest Spot on the Ship"</h1>
      <Warning/>
    </div>
  </main>
}
