// The volunteers and their answers. Withdrawn volunteers are dropped here, as the data comes in,
// so that no later code has anything of theirs to show.
import ./answer { Answer, AnswerCells }
import ./spelling { is_zero_padded, key_of }

pub type Status = active | withdrawn

// `id` is the one that they're known by, spelled as on the roster.
pub data Volunteer { id: Text, answers: List<Answer> = [] }

// Maps the key of each linked id to the key of the id that its person is known by.
pub type Links = Map<Text, Text>

// All three collections are keyed by `key_of` the id.
pub type Registry {
  pub readonly volunteers: Map<Text, Volunteer>,
  pub readonly withdrawn: Set<Text>,
  pub readonly links: Links,
}
  // Nothing is held about a withdrawn volunteer.
  claim every key, _ in @volunteers { not @withdrawn.has(key) }

  // Each volunteer is filed under their own id, so nobody can be here twice.
  claim every key, volunteer in @volunteers { key == key_of(volunteer.id) }

// True if nobody is active with a numeric id that was withdrawn with more or fewer leading zeros.
pub spec fn Registry.has_no_withdrawn_number(self) -> Bool {
  every key in @volunteers.keys() + @links.keys().filter(linked => not @withdrawn.has(linked)) {
    every gone in @withdrawn {
      not is_zero_padded(key, gone) and not is_zero_padded(gone, key)
    }
  }
}

pub type NotOnRoster {}

pub fn Registry.new() -> Registry {
  Registry { volunteers: Map(), withdrawn: Set(), links: Links() }
}

// True if the id with this key is on the roster, with either status.
pub fn Registry.lists(self, key: Str) -> Bool {
  @volunteers.has(key) or @withdrawn.has(key) or @links.has(key)
}

// Returns the keys of all the ids that aren't withdrawn, including linked ones.
pub fn Registry.active_keys(self) -> List<Text> {
  @volunteers.keys() + @links.keys().filter(key => not @withdrawn.has(key))
}

// Returns the key of the id that this one's person is known by.
pub fn Registry.person_of(self, key: Str) -> Str { @links.get(key) else key }

// Someone may be listed twice, and then a withdrawal wins, whichever row comes first.
pub fn Registry.enroll(edit self, id: Str, status: Status) {
  spec own_key = key_of(id)
  claim @withdrawn.has(own_key) == (status is :withdrawn or (old @withdrawn).has(own_key))
  claim @volunteers.has(own_key) == not @withdrawn.has(own_key)
  claim every key in old @withdrawn { @withdrawn.has(key) }

  // A newcomer has no answers, and someone who is listed again keeps theirs.
  claim if @volunteers.get(own_key) is some(volunteer) {
    volunteer == ((old @volunteers).get(own_key) else Volunteer { id })
  }

  // Nobody else is added, changed or withdrawn.
  claim every other: Text {
    other == own_key or @volunteers.get(other) == (old @volunteers).get(other)
  }

  claim every key in @withdrawn { key == own_key or (old @withdrawn).has(key) }

  key = key_of(id)
  match status {
    :withdrawn => {
      @volunteers.swap_remove(key)
      @withdrawn.add(key)
    }
    :active => if not @withdrawn.has(key) and not @volunteers.has(key) {
      @volunteers[key] = Volunteer { id }
    }
  }
}

// Makes one person of each set of linked ids, once everyone is enrolled and before any answers are
// recorded. A withdrawal of any of a person's ids withdraws them all.
pub fn Registry.link(edit self, links: Links) {
  for key, person in links {
    if @withdrawn.has(key) { @withdrawn.add(person) }
  }

  for key, person in links {
    if @withdrawn.has(person) { @withdrawn.add(key) }
  }

  @volunteers.retain((key, _) => not links.has(key) and not @withdrawn.has(key))
  @links = links
}

pub fn Registry.record(edit self, id: Str, cells: AnswerCells) {
  spec own_key = key_of(id)

  // A withdrawn volunteer's row changes nothing, and can't even cause an error.
  claim if (old @withdrawn).has(own_key) { succeeds and identical(self, old self) }
  claim identical(@withdrawn, old @withdrawn)

  // An active volunteer's valid row is added to their answers, once. Any other row is refused.
  claim if (old @volunteers).get(own_key) is some(before) and Answer.parse(cells) returns answer {
    succeeds
      and @volunteers.get(own_key) is some(after)
      and after.id == before.id
      and after.answers == before.answers + [answer]
  } else {
    (fails or @withdrawn.has(own_key)) and identical(self, old self)
  }

  // It's filed under nobody else.
  claim every other: Text {
    other == own_key or @volunteers.get(other) == (old @volunteers).get(other)
  }

  key = key_of(id)
  if @withdrawn.has(key) { return }
  person = @person_of(key)
  edit volunteer = @volunteers.get(person) else fail NotOnRoster {}
  var answer = Answer.parse(cells)

  // Each enrollment numbers its own sessions, so the label alone wouldn't tell them apart.
  if person != key { answer.session = "{key}/{answer.session}" }
  volunteer.answers.push(answer)
}
