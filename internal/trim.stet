// Cuts the lines that a search settled down to those that some items need.
import ../cheapest { Line, Measure, Step }
import ../rules { CountedProblem, has_just_needed_lines, has_no_repeats, is_cheapest_first }
import ./lemmas { is_priced_to_limit }

// `roots` has the new position of each line that was asked for.
pub data Trimmed<Item: Owned> { lines: List<Line<Item>>, roots: List<Size> }

// Returns the lines at `roots` and those that they're made from, in the same order.
pub fn needed_lines<Item: Key + Copy + Owned>(lines: [Line<Item>], roots: [Size]) -> Trimmed<Item> {
  proved require every root in roots { root < lines.size }
  proved require refers_back(lines)
  claim is_excerpt(result.lines, lines)
  claim result.roots.size == roots.size
    and every i, root in roots { is_copy(result.lines, result.roots[i], lines, root) }

  claim are_all_used(result.lines, result.roots)
  claim if has_no_repeats(lines) { has_no_repeats(result.lines) }
  claim has_just_needed_lines(result.lines, roots.map(root => lines[root].item))
  claim if is_cheapest_first(lines) { is_cheapest_first(result.lines) }

  is_needed = mark_needed(lines, roots)

  // A line's new position is the number of lines that were kept before it.
  var kept = List<Line<Item>>(), moved_to = List<Size>()
  spec var origins: [Int] = []
  for at in 0..is_needed.size {
    invariant moved_to.size == at and origins.size == kept.size
    invariant every from in 0..at {
      if is_needed[from] {
        moved_to[from] < kept.size and origins[moved_to[from]] == from
      }
    }

    invariant every to, from in origins {
      0 <= from < at and is_needed[from] and moved_to[from] == to
    }

    invariant every to in 0..kept.size {
      every earlier in 0..to { origins[earlier] < origins[to] }
    }

    // A kept line is its original, with the sources renumbered.
    invariant every to, from in origins { is_moved(kept[to], lines[from], moved_to) }

    moved_to.push(kept.size)
    if is_needed[at] {
      kept.push(Line { ..lines[at], sources: lines[at].sources.map(source => moved_to[source]) })
      spec origins = origins + [at]
    }
  }

  // A kept line's sources were kept too, and ahead of it.
  prove every to, from in origins { is_copy(kept, to, lines, from) } by {
    prove every source in lines[from].sources {
      source < from and is_needed[source] and moved_to[source] < to
    }
  }

  prove every to in 0..kept.size {
    roots.any(root => root == origins[to])
      or any later in to + 1..kept.size { kept[later].sources.any(source => source == to) }
  } by {
    spec from = origins[to]

    // Unless it's a root, the line was only marked because a later one that's needed uses it.
    prove roots.any(root => root == from) or is_used(lines, is_needed, from)
  }

  Trimmed { lines: kept, roots: roots.map(root => moved_to[root]) }
}

// Sources always come before the line that uses them, so one pass from the end finds them all.
fn mark_needed<Item: Key + Copy + Owned>(lines: [Line<Item>], roots: [Size]) -> List<Bool> {
  proved require every root in roots { root < lines.size }
  proved require refers_back(lines)
  claim result.size == lines.size and every root in roots { result[root] }
  claim every at in 0..lines.size {
    if result[at] {
      every source in lines[at].sources { result[source] }
    }
  }

  claim every at in 0..lines.size {
    if result[at] { roots.any(root => root == at) or is_used(lines, result, at) }
  }

  var is_needed = List.filled(lines.size, false)
  mark_all(edit is_needed, roots)
  for at in reverse 0..lines.size {
    if is_needed[at] { mark_all(edit is_needed, lines[at].sources) }
  }

  is_needed
}

fn mark_all(edit marks: List<Bool>, positions: [Size]) {
  proved require every position in positions { position < marks.size }
  claim marks.size == old marks.size
  claim every at in 0..marks.size {
    marks[at] == ((old marks)[at] or positions.any(position => position == at))
  }

  for position in positions { marks[position] = true }
}

pub spec fn refers_back<Item: Key + Copy + Owned>(lines: [Line<Item>]) -> Bool {
  every at, line in lines {
    every source in line.sources { source < at }
  }
}

// Each line is at one of the `roots`, or supplies a later one.
pub spec fn are_all_used<Item: Key + Copy + Owned>(lines: [Line<Item>], roots: [Size]) -> Bool {
  every at in 0..lines.size {
    roots.any(root => root == at)
      or any later in at + 1..lines.size { lines[later].sources.any(source => source == at) }
  }
}

spec fn is_used<Item: Key + Copy + Owned>(lines: [Line<Item>], is_needed: [Bool], at: Int) -> Bool {
  any user in max(at + 1, 0)..min(lines.size, is_needed.size) {
    is_needed[user] and lines[user].sources.any(source => source == at)
  }
}

spec fn is_moved<Item: Key + Copy + Owned>(
  line: Line<Item>,
  original: Line<Item>,
  moved_to: [Size],
) -> Bool {
  line.item == original.item
    and line.cost == original.cost
    and line.step == original.step
    and line.sources.size == original.sources.size
    and every i, source in original.sources {
      source < moved_to.size and line.sources[i] == moved_to[source]
    }
}

// kept[to] takes the same step as lines[from], on the same items at the same costs.
pub spec fn is_copy<Item: Key + Copy + Owned>(
  kept: [Line<Item>],
  to: Int,
  lines: [Line<Item>],
  from: Int,
) -> Bool {
  line = kept.get(to) else return false
  original = lines.get(from) else return false
  line.item == original.item
    and line.cost == original.cost
    and line.step == original.step
    and line.sources.size == original.sources.size
    and every i, source in line.sources {
      source < to
        and original.sources[i] < from
        and kept[source].item == lines[original.sources[i]].item
        and kept[source].cost == lines[original.sources[i]].cost
    }
}

pub spec fn is_excerpt<Item: Key + Copy + Owned>(kept: [Line<Item>], lines: [Line<Item>]) -> Bool {
  every to in 0..kept.size {
    any from in 0..lines.size { is_copy(kept, to, lines, from) }
  }
}

pub proof fn is_still_derivation<Item: Key + Copy + Owned>(
  problem: CountedProblem<Item>,
  lines: [Line<Item>],
  kept: [Line<Item>],
) {
  require problem.is_derivation(lines), is_priced_to_limit(problem, lines), is_excerpt(kept, lines)
  claim problem.is_derivation(kept), is_priced_to_limit(problem, kept)

  prove every to in 0..kept.size {
    every from in 0..lines.size {
      if is_copy(kept, to, lines, from) {
        problem.follows(kept, to)
          and problem.true_cost(kept, kept[to]) == problem.true_cost(lines, lines[from])
      }
    }
  } by {
    amounts = problem.amounts_for(kept[to].step else 0)
    lemmas.cheaper_inputs(
      problem.measure,
      kept,
      kept[to].sources,
      lines,
      lines[from].sources,
      amounts,
    )
  }
}
