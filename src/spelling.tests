test "labels that look different have different keys" {
  labels = ["wes b", "wesb", "wes-b", "we sb", "wés b", "7", "007"]
  expect Set.of(labels.map(label => key_of(label))).size == labels.size
}

test "a label has something to see" {
  expect not is_label(each("", "\u{200b}", "\u{200b} \u{feff}"))
}
