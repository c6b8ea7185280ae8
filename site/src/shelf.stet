// Starting words picked by hand, each for a twin that's more than an anagram.
import ./progress { Progress }
import ./word { Word }

pub table Level | title: Str      | spellings: Str {
  three         | "Three letters" | "bet sad ego key fix cow yes van"
  four          | "Four letters"  | "hand idea calm soon lime park lion quiz"
  five          | "Five letters"  | "beach alarm block chunk focus attic igloo color"
  six           | "Six letters"   | "coffee mirror engine injury police cement cowboy voyage"
}

pub fn Level.starts(self) -> List<Word> {
  @spellings.words().list().filter_map(text => Word.read(text))
}

fn all_starts() -> List<Word> { Level.all.flat_map(level => level.starts()) }

// Goes on along the shelf, and round to its beginning. Returns none if all the others are solved.
pub fn next_unsolved(current: Word, progress: Progress) -> Word? {
  claim (result is none)
    == every start in all_starts() { start == current or progress.has_solved(start) }
  claim if result is some(next) {
    all_starts().has(next) and next != current and not progress.has_solved(next)
  }

  starts = all_starts()
  place = starts.find(current) else 0
  (starts[place..] + starts[..place]).first_where(
    start => start != current and not progress.has_solved(start)
  )
}
