import ./stage { Stage }

view Page() {
  <main class="toy light">
    <div class="stage">
      <Stage/>
      <header><h1>"A Handful of Ants"</h1></header>
    </div>
  </main>
}
