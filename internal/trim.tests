test "the lines that any root needs are kept, and the roots are renumbered" {
  lines: List<Line<Text>> = [
    Line { item: "sand", cost: 0, step: none, sources: [] },
    Line { item: "ore", cost: 0, step: none, sources: [] },
    Line { item: "coal", cost: 1, step: 0, sources: [] },
    Line { item: "bar", cost: 2, step: 1, sources: [1] },
    Line { item: "glass", cost: 3, step: 2, sources: [0, 2] },
  ]

  kept = needed_lines(lines, [3, 2, 3])
  expect kept.lines.map(line => "{line.item}{line.sources}").join(" ") == "ore[] coal[] bar[0]"
  expect kept.roots == [2, 1, 2]
}
