import ./stage { Stage }

view Page() {
  <main class="game light">
    <header><h1>"The Potters Dig Their Town"</h1></header>
    <Stage/>
  </main>
}
