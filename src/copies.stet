// Finds the sessions that were exported again, whole or in part, under another label.
part proofs/exports

import ./answer { Answer }
import ./color { Rgb }
import ./symbol { Symbol }
import ./trials { gives_way, has_color, is_also_in, is_copy, is_within }

data ColorRow { symbol: read Symbol, trial: Int, color: Rgb }

// The rows with a color, under the label of each session that has any.
type Exports = Map<Text, Set<ColorRow>>

// Maps each copy's label to that of the first kept session that has all of its rows with a color.
pub fn originals_by_copy(answers: [Answer]) -> Map<Text, Text> {
  claim every label: Text { result.has(label) == is_copy(label, answers) }

  exports = exports_of(answers)
  labels = exports.keys().sorted()
  holders = holders_of(labels, exports)
  var copied = List<Text>(), kept = List<Text>()
  for at, label in labels {
    invariant every one: Text {
      copied.has(one) == (labels[..at].has(one) and is_copy(one, answers))
    }

    proof exports_decide_copies(label, exports, answers)
    if is_copied(label, exports, holders) { copied.push(label) } else { kept.push(label) }
  }

  if copied.is_empty() { return Map() }
  kept_holders = holders_of(kept, exports)
  Map.of(copied, label => (label, original_of(exports[label], exports, kept_holders)))
}

fn exports_of(answers: [Answer]) -> Exports {
  claim are_exports_of(result, answers)

  var exports = Exports()
  for at, answer in answers {
    invariant are_exports_of(exports, answers[..at])

    :color(color) = answer.response else continue
    row = ColorRow { symbol: answer.symbol, trial: answer.trial, color }
    exports.get_or_insert(answer.session, Set()).add(row)
  }

  exports
}

fn is_copied(label: Str, exports: Exports, holders: Holders) -> Bool {
  proved require exports.has(label)
  proved require every other, rows in exports { is_holder_of(other, rows, holders) }
  claim result == is_copied_in(label, exports)

  rows = exports[label]
  candidates(rows, holders).any(other => {
    other != label
      and exports[other].has_all(rows)
      and (other < label or not rows.has_all(exports[other]))
  })
}

fn original_of(rows: Set<ColorRow>, exports: Exports, kept: Holders) -> Text {
  candidates(rows, kept).first_where(other => exports[other].has_all(rows))
    else panic("every copy is within a kept session")
}

// The labels of the sessions that have each row, in order. This saves comparing every pair.
type Holders = Map<ColorRow, List<Str>>

fn holders_of(labels: [Text], exports: Exports) -> Holders {
  proved require every label in labels { exports.has(label) }
  claim every label in labels { is_holder_of(label, exports[label], result) }

  var holders = Holders()
  for at, label in labels {
    invariant every done in labels[..at] { is_holder_of(done, exports[done], holders) }

    rows = exports[label].keys()
    for position, row in rows {
      invariant every done in labels[..at] { is_holder_of(done, exports[done], holders) }
      invariant every one in rows[..position] { holds(label, one, holders) }

      holders.get_or_insert(row, []).push(label)
    }
  }

  holders
}

// Returns the holders of the rarest row, since a session that has all of the rows is among them.
fn candidates(rows: Set<ColorRow>, holders: Holders) -> [Str] {
  claim every label: Text {
    if is_holder_of(label, rows, holders) { result.has(label) }
  }

  listed = rows.keys()
  rarest = listed.min_by(row => holders[row].size) else panic("every export has a row")
  holders[rarest]
}
