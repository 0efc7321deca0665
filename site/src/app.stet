import ./mapping { Mapping }
import ./stage { Stage }
import ./tray { Tray }

view Page() {
  <div class="page dark">
    <header><h1>"The Ticklish Monster"</h1></header>
    <main>
      <section class="lab"><Stage/><Tray/></section>
      <aside class="notebook light" aria-label="Notebook"><Mapping/></aside>
    </main>
  </div>
}
