fn labels_of(list: [Label]) -> Labels {
  var labels = Labels {}
  for label in list { labels.push(label.id, label.line) }
  labels
}

fn listed(labels: Labels) -> List<Label> { List.filled_by(labels.size, at => labels.get(at)) }

test "any labels come back" (entries: List<(Text, u16)>) {
  var list = List<Label>(), line = 0
  for (id, gap) in entries {
    line += gap
    list.push(Label { id, line })
  }

  expect listed(labels_of(list)) == list
}

test "many labels that share a start come back, even if it ends inside a character" {
  list =
    List.filled_by(300, at => Label { id: "INV-{at / 7}{["é", "è", ""][at % 3]}", line: at * at })
  expect listed(labels_of(list)) == list
}

test "a repeated id is noticed" (numbers: List<u8>, is_sorted: Bool) {
  ids = (if is_sorted { numbers.sorted() } else { numbers }).map(number => "invoice {number}")
  labels = labels_of(ids.map(id => Label { id, line: 1 }))
  expect labels.may_repeat() == (Set.of(ids).size < ids.size)
}

test "a repeated id is noticed far from its twin" {
  list = List.filled_by(300, at => Label { id: "{at}", line: 1 })
  expect not labels_of(list.reversed()).may_repeat()
  expect labels_of(list + [Label { id: each("0", "128", "299"), line: 300 }]).may_repeat()
}

test "a label comes back whether or not its change from the last one fits in a byte" {
  (size, gap) = (each(1, 31, 32), each(0, 7, 8))
  list = [Label { id: "a".repeat(size), line: 1 }, Label { id: "b".repeat(size), line: 1 + gap }]
  expect listed(labels_of(list)) == list
}
