// What it means to keep just the needed lines, and why they're still a derivation.
part of trim

// Each line is at one of the `roots`, or supplies a later one.
pub spec fn are_all_used<Item: Key + Copy + Owned>(lines: [Line<Item>], roots: [Size]) -> Bool {
  every at in 0..lines.size {
    roots.any(root => root == at)
      or any later in at + 1..lines.size { lines[later].sources.any(source => source == at) }
  }
}

// The line at `at` is a root, or supplies one of the `users`.
spec fn is_root_or_source<Item: Key + Copy + Owned>(
  lines: [Line<Item>],
  roots: [Size],
  users: [Size],
  at: Int,
) -> Bool {
  roots.any(root => root == at) or any user in users {
    user < lines.size and lines[user].sources.any(source => source == at)
  }
}

// The positions rise, and are just those of the roots and of their own lines' sources.
spec fn are_needed<Item: Key + Copy + Owned>(
  lines: [Line<Item>],
  roots: [Size],
  positions: [Size],
) -> Bool {
  positions.strictly_sorted((a, b) => a < b)
    and (every position in positions { position < lines.size })
    and every at in 0..lines.size {
      positions.any(position => position == at) == is_root_or_source(lines, roots, positions, at)
    }
}

pub spec fn refers_back<Item: Key + Copy + Owned>(lines: [Line<Item>]) -> Bool {
  every at, line in lines {
    every source in line.sources { source < at }
  }
}

spec fn is_moved<Item: Key + Copy + Owned>(
  line: Line<Item>,
  original: Line<Item>,
  moved_to: [Size],
) -> Bool {
  line.item == original.item
    and line.cost == original.cost
    and line.step == original.step
    and line.sources.size == original.sources.size
    and every i, source in original.sources {
      source < moved_to.size and line.sources[i] == moved_to[source]
    }
}

// The kept lines refer to each other just as their originals did.
proof fn are_copies<Item: Key + Copy + Owned>(
  lines: [Line<Item>],
  roots: [Size],
  origins: [Size],
  moved_to: [Size],
  kept: [Line<Item>],
) {
  require refers_back(lines), are_needed(lines, roots, origins)
  require moved_to.size == lines.size, kept.size == origins.size
  require every to, from in origins { moved_to[from] == to }
  require every to, from in origins { is_moved(kept[to], lines[from], moved_to) }
  claim every to, from in origins { is_copy(kept, to, lines, from) }
  claim every root in roots {
    if root < lines.size {
      moved_to[root] < kept.size and origins[moved_to[root]] == root
    }
  }

  claim every to in 0..kept.size {
    roots.any(root => root == origins[to])
      or any later in to + 1..kept.size { kept[later].sources.any(source => source == to) }
  }

  // A kept line's sources were kept too, and ahead of it.
  prove every to, from in origins {
    every source in lines[from].sources {
      moved_to[source] < to and origins[moved_to[source]] == source
    }
  } by {
    prove is_root_or_source(lines, roots, origins, source)
  }

  prove every to in 0..kept.size {
    roots.any(root => root == origins[to])
      or any later in to + 1..kept.size { kept[later].sources.any(source => source == to) }
  } by {
    // Unless it's a root, the line is only needed because a later one that's needed uses it.
    prove is_root_or_source(lines, roots, origins, origins[to])
  }
}

// kept[to] takes the same step as lines[from], on the same items at the same costs.
pub spec fn is_copy<Item: Key + Copy + Owned>(
  kept: [Line<Item>],
  to: Int,
  lines: [Line<Item>],
  from: Int,
) -> Bool {
  line = kept.get(to) else return false
  original = lines.get(from) else return false
  line.item == original.item
    and line.cost == original.cost
    and line.step == original.step
    and line.sources.size == original.sources.size
    and every i, source in line.sources {
      source < to
        and original.sources[i] < from
        and kept[source].item == lines[original.sources[i]].item
        and kept[source].cost == lines[original.sources[i]].cost
    }
}

pub spec fn is_excerpt<Item: Key + Copy + Owned>(kept: [Line<Item>], lines: [Line<Item>]) -> Bool {
  every to in 0..kept.size {
    any from in 0..lines.size { is_copy(kept, to, lines, from) }
  }
}

pub proof fn is_still_derivation<Item: Key + Copy + Owned>(
  problem: CountedProblem<Item>,
  lines: [Line<Item>],
  kept: [Line<Item>],
) {
  require problem.is_derivation(lines), is_priced_to_limit(problem, lines), is_excerpt(kept, lines)
  claim problem.is_derivation(kept), is_priced_to_limit(problem, kept)

  prove every to in 0..kept.size {
    every from in 0..lines.size {
      if is_copy(kept, to, lines, from) {
        problem.follows(kept, to)
          and problem.true_cost(kept, kept[to]) == problem.true_cost(lines, lines[from])
      }
    }
  } by {
    amounts = problem.amounts_for(kept[to].step else 0)
    lemmas.cheaper_inputs(
      problem.measure,
      kept,
      kept[to].sources,
      lines,
      lines[from].sources,
      amounts,
    )
  }
}
