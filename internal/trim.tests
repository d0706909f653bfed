test "the lines that any root needs are kept, and the roots are renumbered" {
  lines: List<Line<Text>> = [
    Line { item: "sand", cost: 0, step: none, sources: [] },
    Line { item: "ore", cost: 0, step: none, sources: [] },
    Line { item: "coal", cost: 1, step: 0, sources: [] },
    Line { item: "bar", cost: 2, step: 1, sources: [1] },
    Line { item: "glass", cost: 3, step: 2, sources: [0, 2] },
  ]

  var workspace = Workspace(lines.size)
  kept = needed_lines_in(lines, [3, 2, 3], edit workspace)
  expect kept.lines.map(line => "{line.item}{line.sources}").join(" ") == "ore[] coal[] bar[0]"
  expect kept.roots == [2, 1, 2]
  expect needed_lines(lines, [3, 2, 3]) == kept

  // The first call leaves nothing behind that the second would notice.
  kept_next = needed_lines_in(lines, [4], edit workspace)
  expect kept_next.lines.map(line => "{line.item}{line.sources}").join(" ")
    == "sand[] coal[] glass[0, 1]"
  expect kept_next.roots == [2]
}
