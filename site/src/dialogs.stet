// The dialogs, of which one at most is open.
import ./chooser { Chooser }
import ./help { Help }

pub type Kind = chooser | help

var shown: Kind? = none

pub live is_open = @shown is not none

pub fn open(kind: Kind) { @shown = kind }

pub view Dialogs() {
  match @shown {
    some(:chooser) => <Chooser on.close={@shown = none}/>
    some(:help) => <Help on.close={@shown = none}/>
    none => {}
  }
}
