// Reading what's typed at the question before a removal or a merge.
import ./word { Word, begins }

pub type Answer = yes | no

// True if the word is a start of the answer's name, in either case.
pub spec fn says(word: Word, answer: Answer) -> Bool {
  word.text() != "" and begins(word.text(), answer.name)
}

// Returns none for any other word, and if there's no word.
pub fn read_answer(word: Word) -> Answer? {
  claim every answer: Answer { (result == answer) == says(word, answer) }

  start = word.text().lower_ascii()
  if start.is_empty() { return none }
  Answer.all.first_where(answer => answer.name.starts_with(start))
}
