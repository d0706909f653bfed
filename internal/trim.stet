// Cuts the lines that a search settled down to those that some items need.
import ../cheapest { Line, Measure, Step }
import ../rules { CountedProblem, has_just_needed_lines, has_no_repeats, is_cheapest_first }
import ./lemmas { is_priced_to_limit }
import ./pending { Pending }

// `roots` has the new position of each line that was asked for.
pub data Trimmed<Item: Owned> { lines: List<Line<Item>>, roots: List<Size> }

// The room that `needed_lines` works in. Calls can share one, so that none takes time for the lines
// that it doesn't need.
pub type Workspace { pending: Pending, moved_to: List<Size> }

pub fn Workspace.new(size: Size) -> Workspace {
  claim result.is_ready_for(size)

  Workspace { pending: Pending(size), moved_to: List<Size>.filled(size, 0) }
}

pub spec fn Workspace.is_ready_for(self, size: Int) -> Bool {
  @pending.flags.size == size and @pending.is_below(0) and @moved_to.size == size
}

// Returns the lines at `roots` and those that they're made from, in the same order.
pub fn needed_lines<Item: Key + Copy + Owned>(
  lines: [Line<Item>],
  roots: [Size],
  edit workspace: Workspace,
) -> Trimmed<Item> {
  proved require every root in roots { root < lines.size }
  proved require refers_back(lines), workspace.is_ready_for(lines.size)
  claim is_excerpt(result.lines, lines)
  claim result.roots.size == roots.size
    and every i, root in roots { is_copy(result.lines, result.roots[i], lines, root) }

  claim are_all_used(result.lines, result.roots)
  claim if has_no_repeats(lines) { has_no_repeats(result.lines) }
  claim has_just_needed_lines(result.lines, roots.map(root => lines[root].item))
  claim if is_cheapest_first(lines) { is_cheapest_first(result.lines) }
  claim workspace.is_ready_for(lines.size)

  origins = needed_positions(lines, roots, edit workspace.pending)
  for to, from in origins {
    invariant workspace.is_ready_for(lines.size)
    invariant every earlier in 0..to { workspace.moved_to[origins[earlier]] == earlier }

    workspace.moved_to[from] = to
  }

  moved_to = workspace.moved_to
  kept = origins.map(from => Line {
    ..lines[from],
    sources: lines[from].sources.map(source => moved_to[source]),
  })

  proof are_copies(lines, roots, origins, moved_to, kept)
  Trimmed { lines: kept, roots: roots.map(root => moved_to[root]) }
}

// Sources always come before the line that uses them, so working back from the end finds them all.
fn needed_positions<Item: Key + Copy + Owned>(
  lines: [Line<Item>],
  roots: [Size],
  edit pending: Pending,
) -> List<Size> {
  proved require every root in roots { root < lines.size }
  proved require refers_back(lines), pending.flags.size == lines.size, pending.is_below(0)
  claim pending.flags.size == lines.size, pending.is_below(0)
  claim are_needed(lines, roots, result)

  var needed = List<Size>(), limit: Size = lines.size
  pending.add_all(roots)
  while pending.take_last(limit) is some(at) {
    invariant pending.flags.size == lines.size, limit <= lines.size, pending.is_below(limit)
    invariant every from in needed { limit <= from < lines.size }
    invariant needed.strictly_sorted((a, b) => a > b)
    invariant every from in 0..lines.size {
      (pending.flags[from] or needed.any(found => found == from))
        == is_wanted(lines, roots, needed, from)
    }

    decreases limit

    needed.push(at)
    pending.add_all(lines[at].sources)
    limit = at
  }

  needed.reverse()
  needed
}

// Each line is at one of the `roots`, or supplies a later one.
pub spec fn are_all_used<Item: Key + Copy + Owned>(lines: [Line<Item>], roots: [Size]) -> Bool {
  every at in 0..lines.size {
    roots.any(root => root == at)
      or any later in at + 1..lines.size { lines[later].sources.any(source => source == at) }
  }
}

// The line at `at` is a root, or supplies one of the `users`.
spec fn is_wanted<Item: Key + Copy + Owned>(
  lines: [Line<Item>],
  roots: [Size],
  users: [Size],
  at: Int,
) -> Bool {
  roots.any(root => root == at) or any user in users {
    user < lines.size and lines[user].sources.any(source => source == at)
  }
}

// The positions rise, and are just those of the roots and of their own lines' sources.
spec fn are_needed<Item: Key + Copy + Owned>(
  lines: [Line<Item>],
  roots: [Size],
  positions: [Size],
) -> Bool {
  positions.strictly_sorted((a, b) => a < b)
    and (every position in positions { position < lines.size })
    and every at in 0..lines.size {
      positions.any(position => position == at) == is_wanted(lines, roots, positions, at)
    }
}

pub spec fn refers_back<Item: Key + Copy + Owned>(lines: [Line<Item>]) -> Bool {
  every at, line in lines {
    every source in line.sources { source < at }
  }
}

spec fn is_moved<Item: Key + Copy + Owned>(
  line: Line<Item>,
  original: Line<Item>,
  moved_to: [Size],
) -> Bool {
  line.item == original.item
    and line.cost == original.cost
    and line.step == original.step
    and line.sources.size == original.sources.size
    and every i, source in original.sources {
      source < moved_to.size and line.sources[i] == moved_to[source]
    }
}

// The kept lines refer to each other just as their originals did.
proof fn are_copies<Item: Key + Copy + Owned>(
  lines: [Line<Item>],
  roots: [Size],
  origins: [Size],
  moved_to: [Size],
  kept: [Line<Item>],
) {
  require refers_back(lines), are_needed(lines, roots, origins)
  require moved_to.size == lines.size, kept.size == origins.size
  require every to, from in origins { moved_to[from] == to }
  require every to, from in origins { is_moved(kept[to], lines[from], moved_to) }
  claim every to, from in origins { is_copy(kept, to, lines, from) }
  claim every root in roots {
    if root < lines.size {
      moved_to[root] < kept.size and origins[moved_to[root]] == root
    }
  }

  claim every to in 0..kept.size {
    roots.any(root => root == origins[to])
      or any later in to + 1..kept.size { kept[later].sources.any(source => source == to) }
  }

  // A kept line's sources were kept too, and ahead of it.
  prove every to, from in origins {
    every source in lines[from].sources {
      moved_to[source] < to and origins[moved_to[source]] == source
    }
  } by {
    prove is_wanted(lines, roots, origins, source)
  }

  prove every to in 0..kept.size {
    roots.any(root => root == origins[to])
      or any later in to + 1..kept.size { kept[later].sources.any(source => source == to) }
  } by {
    // Unless it's a root, the line is only needed because a later one that's needed uses it.
    prove is_wanted(lines, roots, origins, origins[to])
  }
}

// kept[to] takes the same step as lines[from], on the same items at the same costs.
pub spec fn is_copy<Item: Key + Copy + Owned>(
  kept: [Line<Item>],
  to: Int,
  lines: [Line<Item>],
  from: Int,
) -> Bool {
  line = kept.get(to) else return false
  original = lines.get(from) else return false
  line.item == original.item
    and line.cost == original.cost
    and line.step == original.step
    and line.sources.size == original.sources.size
    and every i, source in line.sources {
      source < to
        and original.sources[i] < from
        and kept[source].item == lines[original.sources[i]].item
        and kept[source].cost == lines[original.sources[i]].cost
    }
}

pub spec fn is_excerpt<Item: Key + Copy + Owned>(kept: [Line<Item>], lines: [Line<Item>]) -> Bool {
  every to in 0..kept.size {
    any from in 0..lines.size { is_copy(kept, to, lines, from) }
  }
}

pub proof fn is_still_derivation<Item: Key + Copy + Owned>(
  problem: CountedProblem<Item>,
  lines: [Line<Item>],
  kept: [Line<Item>],
) {
  require problem.is_derivation(lines), is_priced_to_limit(problem, lines), is_excerpt(kept, lines)
  claim problem.is_derivation(kept), is_priced_to_limit(problem, kept)

  prove every to in 0..kept.size {
    every from in 0..lines.size {
      if is_copy(kept, to, lines, from) {
        problem.follows(kept, to)
          and problem.true_cost(kept, kept[to]) == problem.true_cost(lines, lines[from])
      }
    }
  } by {
    amounts = problem.amounts_for(kept[to].step else 0)
    lemmas.cheaper_inputs(
      problem.measure,
      kept,
      kept[to].sources,
      lines,
      lines[from].sources,
      amounts,
    )
  }
}
