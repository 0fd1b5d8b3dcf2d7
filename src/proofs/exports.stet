// Lemmas that the sets of rows in copies.stet find just the sessions that `is_copy` describes.
part of copies

spec fn is_row_of(row: ColorRow, answer: Answer) -> Bool {
  row.symbol == answer.symbol and row.trial == answer.trial and answer.response == :color(row.color)
}

spec fn are_exports_of(exports: Exports, answers: [Answer]) -> Bool {
  (every label: Text { exports.has(label) == has_color(label, answers) })
    and every label, rows in exports {
      every row: ColorRow {
        rows.has(row)
          == any answer in answers { answer.session == label and is_row_of(row, answer) }
      }
    }
}

spec fn holds(label: Str, row: ColorRow, holders: Holders) -> Bool {
  holders.get(row) is some(labels) and labels.has(label)
}

spec fn is_holder_of(label: Str, rows: Set<ColorRow>, holders: Holders) -> Bool {
  every row in rows { holds(label, row, holders) }
}

spec fn is_copied_in(label: Str, exports: Exports) -> Bool {
  exports.get(label) is some(rows) and any other, others in exports {
    others.has_all(rows) and (other < label or not rows.has_all(others))
  }
}

proof fn subsets_are_within(part: Str, whole: Str, exports: Exports, answers: [Answer]) {
  require are_exports_of(exports, answers), exports.has(part), exports.has(whole)
  claim exports[whole].has_all(exports[part]) == is_within(part, whole, answers)

  prove every answer in answers {
    if answer.session == part and answer.response is :color(color) {
      row = ColorRow { symbol: answer.symbol, trial: answer.trial, color }
      exports[part].has(row) and exports[whole].has(row) == is_also_in(whole, answer, answers)
    }
  }
}

proof fn exports_decide_copies(label: Str, exports: Exports, answers: [Answer]) {
  require are_exports_of(exports, answers), exports.has(label)
  claim is_copied_in(label, exports) == is_copy(label, answers)

  prove every other, others in exports {
    others.has_all(exports[label]) == is_within(label, other, answers)
      and exports[label].has_all(others) == is_within(other, label, answers)
  } by {
    subsets_are_within(label, other, exports, answers)
  }
}
