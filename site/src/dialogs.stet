// The dialogs, of which one at most is open.
import ./chooser { Chooser }
import ./help { Help }

pub type Kind = chooser(focuses_field: Bool) | help

var shown: Kind? = none

pub live is_open = @shown is not none

pub fn open(kind: Kind) { @shown = kind }

pub view Dialogs() {
  match @shown {
    some(:chooser(focuses_field)) => <Chooser
      focuses_field={focuses_field}
      on.close={@shown = none}
    />
    some(:help) => <Help on.close={@shown = none}/>
    none => {}
  }
}
