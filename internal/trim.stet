// Cuts the lines that a search settled down to those that one item needs.
import ../cheapest { Line }

// Returns the line at `last` and those that it's made from, in the same order.
pub fn needed_lines<Item: Copy + Owned>(lines: [Line<Item>], last: Size) -> List<Line<Item>> {
  is_needed = mark_needed(lines, last)

  // A line's new position is the number of lines that were kept before it.
  var kept = List<Line<Item>>(), moved_to = List<Size>()
  for at in 0..is_needed.size {
    moved_to.push(kept.size)
    if is_needed[at] {
      kept.push(Line { ..lines[at], sources: lines[at].sources.map(source => moved_to[source]) })
    }
  }

  kept
}

// Sources always come before the line that uses them, so one pass from the end finds them all.
fn mark_needed<Item: Owned>(lines: [Line<Item>], last: Size) -> List<Bool> {
  var is_needed = List.filled(last + 1, false)
  is_needed[last] = true
  for at in reverse 0..last + 1 {
    if not is_needed[at] { continue }
    for source in lines[at].sources { is_needed[source] = true }
  }

  is_needed
}
