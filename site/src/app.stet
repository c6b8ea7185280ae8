// A puzzle that cuts a braille word into columns, to be paired afresh as other words.
import widgets/tooltips
import ./game
import ./stage { Stage }

view Page() {
  <div class="page">
    <header>
      <img src="/icon.svg" alt="" width="36" height="36"/>
      <h1>"Half a Braille Letter"</h1>
    </header>
    <main>
      <section class="table dark" aria-label="Board">
        <Stage/>
        <button on.click={game.clear()}>"Clear"</button>
      </section>
    </main>
    <tooltips.Tooltips/>
  </div>
}
