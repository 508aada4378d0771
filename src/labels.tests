fn labels_of(list: [Label]) -> Labels {
  var labels = Labels {}
  for label in list { labels.push(label.id, label.line) }
  labels
}

fn listed(labels: Labels) -> List<Label> { List.filled_by(labels.size, at => labels.get(at)) }

test "any labels come back" (entries: List<(Text, u16)>) {
  var list = List<Label>(), line = 0
  for (id, gap) in entries {
    line += gap
    list.push(Label { id, line })
  }

  expect listed(labels_of(list)) == list
}

test "so do many that share a start, even one that ends inside a character" {
  list =
    List.filled_by(300, at => Label { id: "INV-{at / 7}{["é", "è", ""][at % 3]}", line: at * at })
  expect listed(labels_of(list)) == list
}
