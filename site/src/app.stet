// A puzzle that cuts a braille word into columns, to be paired afresh as other words.
import widgets/tooltips
import ./alphabet { Alphabet }
import ./findings { Findings }
import ./keys
import ./play_area { PlayArea }

view Page() {
  <div class="page" on.keydown={keys.press(event)}>
    <header>
      <img src="/icon.svg" alt="" width="36" height="36"/>
      <hgroup>
        <h1>"Half a Braille Letter"</h1>
        <p>"Pair the columns afresh to find the words hiding in the same dots."</p>
      </hgroup>
    </header>
    <main>
      <div class="stack"><PlayArea/><Alphabet/></div>
      <Findings/>
    </main>
    <tooltips.Tooltips/>
  </div>
}
