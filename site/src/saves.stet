// What's kept in the browser: the progress, the Practice switch and the marks.
import page { Storage }
import storage
import ./marks { Marks, Naming }
import ./progress { News, Progress }
import ./word { Word }

// Practice has keys of its own, since a tab with an earlier version drops fields that it doesn't
// know.
const progress_key = "half-a-braille-letter"
const switch_key = "half-a-braille-letter-practice"
const marks_key = "half-a-braille-letter-marks"

// Earlier versions saved in the :local area. That's only read now, for the progress to start from.
live old_progress_slot = storage.slot(progress_key, Progress())

// Unlike :local, :unsent outlasts a crash.
live progress_slot = storage.slot(progress_key, @old_progress_slot.value, area: :unsent)
live switch_slot = storage.slot(switch_key, false, area: :unsent)
live marks_slot = storage.slot(marks_key, Marks(), area: :unsent)

// These also change when another tab saves, or when a crash's losses come back.
pub live progress = @progress_slot.value
pub live is_practice = @switch_slot.value
pub live marks = @marks_slot.value

// After a crash, :unsent is put back a moment after the page opens, and a save before then can take
// the place of what was coming back. So the game begins only once that's over.
pub var is_ready = false

// Storage's files are read in turn, and the recovery goes first. So it's over once any read has
// been answered, even of a file that doesn't exist.
task wait_for_recovery {
  _ = await Storage.get_file("no-such-file")
  @is_ready = true
}

pub type Change = progress(start: Word, news: News) | switch(is_on: Bool) | naming(Naming)

// Nothing else may write to the browser's storage, by a claim in app.stet.
pub fn save(change: Change) {
  if not @is_ready { panic("this save could undo the recovery from a crash") }

  match change {
    :progress(start, news) => @progress_slot.change(latest => latest.note(start, news))
    :switch(is_on) => @switch_slot.set(is_on)
    :naming(naming) => @marks_slot.change(latest => latest.note(naming))
  }
}
