import ./game
import ./mapping { Mapping }
import ./remarks
import ./stage { Stage }
import ./tray { Tray }

view Page() {
  <div class="page dark">
    <header><h1>"The Ticklish Monster"</h1></header>
    <main>
      <section class="lab">
        <div class="theater">
          <p class="speech" role="status">{remarks.speech(game.monster, game.remark)}</p>
          <Stage/>
        </div>
        <Tray/>
      </section>
      <aside class="notebook light" aria-label="Notebook"><Mapping/></aside>
    </main>
  </div>
}
