import ./stage { Stage }

view Page() {
  <div class="page dark">
    <header><h1>"The Ticklish Monster"</h1></header>
    <main><Stage/></main>
  </div>
}
