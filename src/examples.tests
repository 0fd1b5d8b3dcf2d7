// Helpers that build volunteers for the tests.
import ./answer { Answer, AnswerCells }

// Builds a session from text such as "A #ff0000 none; B #0000ff -", where - is a blank. Each round
// shows every symbol once.
pub fn answers_in(session: Str, plan: Str) -> List<Answer> {
  var answers = List<Answer>()
  parts = plan.split(';').list()
  for position, part in parts {
    words = part.words().list()
    for round, word in words[1..] {
      trial = "{round * parts.size + position + 1}"
      color = word.trim_prefix("-")
      answers.push(Answer.parse(AnswerCells { session, trial, symbol: words[0], color }))
    }
  }

  answers
}
