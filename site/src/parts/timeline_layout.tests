import ../rules/helpers { clip }

const before = blocks([clip("A", 1, 10), clip("B", 1, 30), clip("A", 21, 30)], 100)

test "clips lie end to end, each as wide as its frames" {
  expect before.map(it => (it.left, it.right)) == [(0.0, 10.0), (10.0, 40.0), (40.0, 50.0)]
}

test "a ribbon joins a clip to where it has moved, and a new or cut clip has none" {
  joined = pairs(before, blocks([clip("C", 1, 20), clip("A", 1, 5), clip("A", 21, 40)], 100))
  expect joined.map(((top, bottom)) => (top.left, bottom.left)) == [(0.0, 20.0), (40.0, 25.0)]
  expect ribbon(joined[0].0, joined[0].1).replace(".0", "")
    == "M0 0C0 5 20 5 20 10H25C25 5 10 5 10 0Z"
}

test "a label has its whole code, in at most three lines" {
  expect label_lines("SQ00_0200") == ["SQ00", "0200"]
  expect label_lines("HBR-010") == ["HBR-", "010"]
  expect label_lines("EP1_SQ2_03-A_FG") == ["EP1 SQ2", "03-A", "FG"]
  expect label_lines("_") == []
}
