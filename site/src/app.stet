// A puzzle that cuts a braille word into columns, to be paired afresh as other words.
import widgets/tooltips
import ./findings { Findings }
import ./play_area { PlayArea }

view Page() {
  <div class="page">
    <header>
      <img src="/icon.svg" alt="" width="36" height="36"/>
      <hgroup>
        <h1>"Half a Braille Letter"</h1>
        <p>"Pair the columns afresh to find the words hiding in the same dots."</p>
      </hgroup>
    </header>
    <main>
      <div class="stack"><PlayArea/></div>
      <Findings/>
    </main>
    <tooltips.Tooltips/>
  </div>
}
