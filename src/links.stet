// Checks the roster's links, each of which says that two ids are one person.
import ./registry { Links, Registry }

// A row whose `same_as` holds another id. Both ids are keys, and `person` is the one in that cell.
pub data LinkRow { line: Int, key: Text, person: Text }

// No message names an id, since it could be a withdrawn volunteer's.
pub table LinkFault | message: Str {
  unlisted          | "same_as holds an id that isn't on the roster"
  chained           | "same_as holds an id that's itself linked"
  contradicted      | "same_as contradicts an earlier row's link"
}

pub data BadLink { line: Int, fault: LinkFault }

// True if the row at this position is a reason to refuse the roster.
spec fn is_bad(at: Int, rows: [LinkRow], roster: Registry) -> Bool {
  row = rows.get(at) else return false
  not roster.lists(row.person)
    or (any other in rows { other.key == row.person })
    or any earlier in rows[..at] { earlier.key == row.key and earlier.person != row.person }
}

pub fn links_of(rows: [LinkRow], roster: Registry) -> Links {
  // The rows are refused exactly if one is bad, at the line of the first.
  claim succeeds == every at in 0..rows.size { not is_bad(at, rows, roster) }
  claim if fails BadLink(bad) {
    any at, row in rows {
      row.line == bad.line
        and is_bad(at, rows, roster)
        and every earlier in 0..at { not is_bad(earlier, rows, roster) }
    }
  }

  // Each row's link holds, whatever their order, and there are no others.
  claim if succeeds {
    every row in rows { result.get(row.key) == row.person }
  }

  claim if succeeds {
    every key, person in result {
      roster.lists(person) and not result.has(person) and any row in rows { row.key == key }
    }
  }

  var links = Links()
  for at, row in rows {
    invariant are_first_links(links, rows[..at])

    _ = links.get_or_insert(row.key, row.person)
  }

  for at, row in rows {
    invariant every done in 0..at {
      not is_bad(done, rows, roster) and links.get(rows[done].key) == rows[done].person
    }

    proof first_links_decide(at, rows, links, roster)
    if fault_of(row, links, roster) is some(fault) { fail BadLink { line: row.line, fault } }
  }

  links
}

// True if it has each id's first link, whether or not that's a good one, and nothing else.
spec fn are_first_links(links: Links, rows: [LinkRow]) -> Bool {
  every key: Text {
    links.get(key) == rows.first_where(row => row.key == key)?.person
  }
}

fn fault_of(row: LinkRow, first_links: Links, roster: Registry) -> LinkFault? {
  if not roster.lists(row.person) { return :unlisted }
  if first_links.has(row.person) { return :chained }
  if first_links[row.key] != row.person { return :contradicted }
  none
}

// Until a row is bad, each id's rows agree, so it's enough to compare the next with the first.
proof fn first_links_decide(at: Int, rows: [LinkRow], links: Links, roster: Registry) {
  require 0 <= at < rows.size, are_first_links(links, rows)
  require every done in 0..at { links.get(rows[done].key) == rows[done].person }
  claim links.has(rows[at].key)
  claim is_bad(at, rows, roster) == (fault_of(rows[at], links, roster) is not none)
}
