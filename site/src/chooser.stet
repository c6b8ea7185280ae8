// The dialog for choosing a starting word.
import ./commentary
import ./game
import ./modal { Modal }

pub view Chooser(on.close) {
  var own_word = ""
  var problem: Text? = none

  fn choose(text: Str) {
    game.choose(text) catch refusal {
      @problem = commentary.on_refusal(refusal)
      return
    }

    on.close()
  }

  <Modal title="Choose a word to cut" on.close={on.close()}>
    <form on.submit={choose(@own_word)}>
      <label>
        "Your own word"
        <input
          autocomplete="off"
          autocapitalize="none"
          value={edit @own_word}
          on.input={@problem = none}
        />
      </label>
      <button class="primary" disabled={@own_word.is_blank()}>"Cut it"</button>
    </form>
    if @problem is some(message) { <p class="danger" role="alert">{message}</p> }
  </Modal>
}
