// Checks the roster's links, each of which says that two ids are one person.
import ./registry { Links, Registry }

// A row whose `same_as` holds another id. Both ids are keys, and `person` is the one in that cell.
pub data LinkRow { line: Int, key: Text, person: Text }

// No message names an id, since it could be a withdrawn volunteer's.
pub table LinkFault | message: Str {
  unlisted          | "same_as holds an id that isn't on the roster"
  chained           | "same_as holds an id that's itself linked"
  contradicted      | "same_as contradicts an earlier row's link"
}

pub data BadLink { line: Int, fault: LinkFault }

pub fn links_of(rows: [LinkRow], roster: Registry) -> Links {
  var links = Links()
  for row in rows { _ = links.get_or_insert(row.key, row.person) }
  for row in rows {
    if fault_of(row, links, roster) is some(fault) { fail BadLink { line: row.line, fault } }
  }

  links
}

// `first_links` has each id's first link, whether or not that's a good one.
fn fault_of(row: LinkRow, first_links: Links, roster: Registry) -> LinkFault? {
  if not roster.lists(row.person) { return :unlisted }
  if first_links.has(row.person) { return :chained }
  if first_links[row.key] != row.person { return :contradicted }
  none
}
