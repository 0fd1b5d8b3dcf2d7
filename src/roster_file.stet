// Reads the roster, which says who is active, who has withdrawn, and which ids are one person.
import ./csv_file { BadInput, Layout, Row, for_each_row }
import ./links { BadLink, LinkRow }
import ./registry { Registry, Status }
import ./spelling

const roster_layout = Layout {
  columns: ["volunteer", "status"],
  optional_columns: ["same_as"],

  // The column of links may be left out, so a near miss would lose them all without an error.
  aliases: Map.of_pairs([("same as", "same_as"), ("same-as", "same_as"), ("sameas", "same_as")]),
  resembles_row: has_a_status,
}

// A line that was added to the roster by hand may leave off the last cells, so any width will do.
fn has_a_status(cells: [Text], _width: Int) -> Bool {
  cells.any(text => parse_status(text) is not none)
}

pub fn read_roster(text: Str) -> Registry {
  claim if succeeds { result.has_no_withdrawn_number() }
  claim if succeeds {
    any links.links_of(_, _) returned checked { identical(result.links, checked) }
  }

  var roster = Registry.new(), withdrawal_lines = Map<Text, Int>(), link_rows = List<LinkRow>()
  for_each_row(text, roster_layout, row => {
    invariant every key in roster.withdrawn { withdrawal_lines.has(key) }

    id = row.cell("volunteer")
    if not spelling.is_label(id) {
      fail row.refusal("the volunteer must be a label on one line")
    }

    status = parse_status(row.cell("status"))
      else fail row.refusal("the status must be active or withdrawn")
    roster.enroll(id, status)
    if status is :withdrawn {
      _ = withdrawal_lines.get_or_insert(spelling.key_of(id), row.line)
    }

    if link_in(row) is some(link) { link_rows.push(link) }
  })

  check_leading_zeros(roster, withdrawal_lines, lost_zeros)
  checked_links = links.links_of(link_rows, roster) catch BadLink(bad) {
    fail BadInput { line: bad.line, reason: bad.fault.message }
  }

  // Links can withdraw more ids, which haven't been checked yet.
  roster.link(checked_links)
  check_leading_zeros(roster, withdrawal_lines, linked_id_lost_zeros)
  roster
}

fn parse_status(text: Str) -> Status? { Status.from_name(text.lower_ascii()) }

fn link_in(row: Row) -> LinkRow? {
  if not row.has_column("same_as") { return none }
  key = spelling.key_of(row.cell("volunteer"))
  person = spelling.key_of(row.cell("same_as"))
  if person.is_empty() or person == key { return none }
  LinkRow { line: row.line, key, person }
}

const lost_zeros = "this withdrawal differs from an active id only in leading zeros"

const linked_id_lost_zeros =
  "this withdrawal covers another id, which differs from an active one only in leading zeros"

// Spreadsheets turn 007 into 7, so a withdrawal of either may have been meant for the other.
fn check_leading_zeros(roster: Registry, withdrawal_lines: Map<Text, Int>, reason: Str) {
  proved require every gone in roster.withdrawn {
    any key, _ in withdrawal_lines { roster.person_of(key) == roster.person_of(gone) }
  }

  claim if succeeds { roster.has_no_withdrawn_number() }

  active = Set.of(roster.active_keys().filter_map(key => spelling.significant_digits(key)))
  var clashing_people = Set<Text>()
  for gone in roster.withdrawn {
    invariant every done in roster.withdrawn {
      if not _rest.has(done)
          and spelling.significant_digits(done) is some(digits)
          and active.has(digits) {
        clashing_people.has(roster.person_of(done))
      }
    }

    if spelling.significant_digits(gone) is some(digits) and active.has(digits) {
      clashing_people.add(roster.person_of(gone))
    }
  }

  for key, line in withdrawal_lines {
    if clashing_people.has(roster.person_of(key)) { fail BadInput { line, reason } }
  }

  prove every gone in roster.withdrawn { not clashing_people.has(roster.person_of(gone)) }
  prove every key in roster.active_keys() {
    every gone in roster.withdrawn {
      not spelling.is_zero_padded(key, gone) and not spelling.is_zero_padded(gone, key)
    }
  } by {
    spelling.padding_keeps_digits(key, gone)
    spelling.padding_keeps_digits(gone, key)
  }
}
