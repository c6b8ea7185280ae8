// What the player has found, in the form that's saved in the browser.
import json { Json }
import ./word { Word }

// Words are saved as text, so that they keep their meaning if the word list changes.
pub data Record { found: List<Text> = [] }
Record is Json

// The records are keyed by their starting words.
pub data Progress { records: Map<Text, Record> = Map() }
Progress is Json

pub fn Progress.record_for(self, start: Word) -> Record {
  @records.get(start.text()) else Record {}
}

pub fn Progress.edit_record(edit self, start: Word) -> edit Record {
  @records.get_or_insert(start.text(), Record {})
}

pub fn Record.has_found(self, word: Word) -> Bool { @found.has(word.text()) }

pub fn Record.add(edit self, word: Word) {
  if not @has_found(word) { @found.push(word.text()) }
}
