// The volunteers and their answers. Withdrawn volunteers are dropped here, as the data comes in,
// so that no later code has anything of theirs to show.
import ./answer { Answer, AnswerCells }
import ./spelling { is_zero_padded, key_of }

pub type Status = active | withdrawn

// `id` is the one that they're known by, spelled as on the roster.
pub data Volunteer { id: Text, answers: List<Answer> = [] }

// Maps the key of each linked id to the key of the id that its person is known by.
pub type Links = Map<Text, Text>

// All three collections are keyed by `key_of` the id.
pub type Registry {
  pub readonly volunteers: Map<Text, Volunteer>,
  pub readonly withdrawn: Set<Text>,
  pub readonly links: Links,
}
  // Nothing is held about a withdrawn volunteer but their ids.
  claim every key, _ in @volunteers { not @withdrawn.has(key) }

  // Each volunteer is filed under their own id, so nobody can be here twice.
  claim every key, volunteer in @volunteers { key == key_of(volunteer.id) }

  // A linked id has no entry of its own, and leads straight to someone on the roster.
  claim every key, person in @links {
    not @volunteers.has(key) and (@volunteers.has(person) or @withdrawn.has(person))
  }

  claim every _, person in @links { not @links.has(person) }

  // A person is withdrawn under all of their ids, or none.
  claim every key, person in @links { @withdrawn.has(key) == @withdrawn.has(person) }

// True if nobody is active with a numeric id that was withdrawn with more or fewer leading zeros.
pub spec fn Registry.has_no_withdrawn_number(self) -> Bool {
  every key in @volunteers.keys() + @links.keys().filter(linked => not @withdrawn.has(linked)) {
    every gone in @withdrawn {
      not is_zero_padded(key, gone) and not is_zero_padded(gone, key)
    }
  }
}

pub type NotOnRoster {}

pub fn Registry.new() -> Registry {
  Registry { volunteers: Map(), withdrawn: Set(), links: Links() }
}

// True if the id with this key is on the roster, with either status.
pub fn Registry.lists(self, key: Str) -> Bool {
  @volunteers.has(key) or @withdrawn.has(key) or @links.has(key)
}

// Returns the keys of all the ids that aren't withdrawn, including linked ones.
pub fn Registry.active_keys(self) -> List<Text> {
  @volunteers.keys() + @links.keys().filter(key => not @withdrawn.has(key))
}

// Returns the key of the id that this one's person is known by.
pub fn Registry.person_of(self, key: Str) -> Str { @links.get(key) else key }

// Someone may be listed twice, and then a withdrawal wins, whichever row comes first.
pub fn Registry.enroll(edit self, id: Str, status: Status) {
  proved require @links.is_empty()
  claim @links.is_empty()

  spec own_key = key_of(id)
  claim @withdrawn.has(own_key) == (status is :withdrawn or (old @withdrawn).has(own_key))
  claim @volunteers.has(own_key) == not @withdrawn.has(own_key)
  claim every key in old @withdrawn { @withdrawn.has(key) }

  // A newcomer has no answers, and someone who is listed again keeps theirs.
  claim if @volunteers.get(own_key) is some(volunteer) {
    volunteer == ((old @volunteers).get(own_key) else Volunteer { id })
  }

  // Nobody else is added, changed or withdrawn.
  claim every other: Text {
    other == own_key or @volunteers.get(other) == (old @volunteers).get(other)
  }

  claim every key in @withdrawn { key == own_key or (old @withdrawn).has(key) }

  key = key_of(id)
  match status {
    :withdrawn => {
      @volunteers.swap_remove(key)
      @withdrawn.add(key)
    }
    :active => if not @withdrawn.has(key) and not @volunteers.has(key) {
      @volunteers[key] = Volunteer { id }
    }
  }
}

// Makes one person of each set of linked ids, once everyone is enrolled and before any answers are
// recorded. A withdrawal of any of a person's ids withdraws them all.
pub fn Registry.link(edit self, links: Links) {
  proved require @links.is_empty()
  proved require every _, person in links { @lists(person) and not links.has(person) }
  claim identical(@links, links)

  // An id is withdrawn exactly if one of its person's ids was.
  claim every key: Text {
    @withdrawn.has(key) == any gone in old @withdrawn { @person_of(gone) == @person_of(key) }
  }

  // Everyone else stays as they were, under the id that they're known by.
  claim every key: Text {
    @volunteers.get(key)
      == if links.has(key) or @withdrawn.has(key) { none } else { (old @volunteers).get(key) }
  }

  @withdrawn = with_other_ids(@withdrawn, links)
  @volunteers.retain((key, _) => not links.has(key) and not @withdrawn.has(key))
  @links = links
}

// Returns all the ids of the people who have one of these.
fn with_other_ids(keys: Set<Text>, links: Links) -> Set<Text> {
  proved require every _, person in links { not links.has(person) }
  claim every key: Text {
    result.has(key) == any one in keys { (links.get(one) else one) == (links.get(key) else key) }
  }

  people = Set.of(keys.keys().map(key => copy (links.get(key) else key)))
  prove every person in people {
    not links.has(person) and any one in keys { (links.get(one) else one) == person }
  }

  linked = Set.of(links.keys().filter(key => people.has(links[key])))
  prove every key in linked { links.has(key) and people.has(links[key]) }
  people.union(linked)
}

pub fn Registry.record(edit self, id: Str, cells: AnswerCells) {
  spec own_key = key_of(id)
  spec owner = (old @links).get(own_key) else own_key

  // A withdrawn volunteer's row changes nothing, and can't even cause an error.
  claim if (old @withdrawn).has(own_key) or (old @withdrawn).has(owner) {
    succeeds and identical(self, old self)
  }

  claim identical(@withdrawn, old @withdrawn) and identical(@links, old @links)

  // An active volunteer's valid row is added to their answers, once. Any other row is refused.
  // Under a linked id, its session gets a new label, and nothing else about it changes.
  claim if (old @volunteers).get(owner) is some(before) and Answer.parse(cells) returns answer {
    session = if @links.has(own_key) {
      linked_label(own_key, answer.session)
    } else {
      answer.session
    }

    succeeds
      and @volunteers.get(owner) is some(after)
      and after.id == before.id
      and after.answers == before.answers + [Answer { ..answer, session }]
  } else {
    (fails or @withdrawn.has(own_key)) and identical(self, old self)
  }

  // It's filed under nobody else.
  claim every other: Text {
    other == owner or @volunteers.get(other) == (old @volunteers).get(other)
  }

  key = key_of(id)
  if @withdrawn.has(key) { return }
  person = @person_of(key)
  edit volunteer = @volunteers.get(person) else fail NotOnRoster {}
  var answer = Answer.parse(cells)
  if person != key { answer.session = linked_label(key, answer.session) }
  volunteer.answers.push(answer)
}

// Each enrollment numbers its own sessions, so the label alone wouldn't tell them apart.
fn linked_label(key: Str, label: Str) -> Text {
  claim result.bytes == key.bytes + ['/'] + label.bytes

  "{key}/{label}"
}
