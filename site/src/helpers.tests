import ./word { Word }

pub fn spelled(text: Str) -> Word {
  Word.read(text) else panic("a test's word isn't all letters")
}
