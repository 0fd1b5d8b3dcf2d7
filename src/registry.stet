// The volunteers and their answers. Withdrawn volunteers are dropped here, as the data comes in,
// so that no later code has anything of theirs to show.
import unicode
import ./answer { Answer, AnswerCells }

pub type Status = active | withdrawn

// `id` is spelled as on the roster.
pub data Volunteer { id: Text, answers: List<Answer> = [] }

// Both collections are keyed by `unicode.name_key` of the id.
pub type Registry { pub readonly volunteers: Map<Text, Volunteer>, withdrawn: Set<Text> }
  // Nothing is held about a withdrawn volunteer.
  claim every key, _ in @volunteers { not @withdrawn.has(key) }

pub type NotOnRoster {}

pub fn Registry.new() -> Registry { Registry { volunteers: Map(), withdrawn: Set() } }

// Someone may be listed twice, and then a withdrawal wins, whichever row comes first.
pub fn Registry.enroll(edit self, id: Str, status: Status) {
  spec own_key = unicode.name_key(id)
  claim @withdrawn.has(own_key) == (status is :withdrawn or (old @withdrawn).has(own_key))
  claim @volunteers.has(own_key) == not @withdrawn.has(own_key)
  claim every key in old @withdrawn { @withdrawn.has(key) }

  key = unicode.name_key(id)
  match status {
    :withdrawn => {
      @volunteers.swap_remove(key)
      @withdrawn.add(key)
    }
    :active => if not @withdrawn.has(key) and not @volunteers.has(key) {
      @volunteers[key] = Volunteer { id }
    }
  }
}

pub fn Registry.record(edit self, id: Str, cells: AnswerCells) {
  // A withdrawn volunteer's row changes nothing, and can't even cause an error.
  claim if (old @withdrawn).has(unicode.name_key(id)) { succeeds and identical(self, old self) }
  claim identical(@withdrawn, old @withdrawn)

  key = unicode.name_key(id)
  if @withdrawn.has(key) { return }
  edit volunteer = @volunteers.get(key) else fail NotOnRoster {}
  volunteer.answers.push(Answer.parse(cells))
}
