// Cuts the lines that a search settled down to those that some items need.
part trim_proof

import ../cheapest { Line }
import ../rules { CountedProblem, has_just_needed_lines, has_no_repeats, is_cheapest_first }
import ./lemmas { is_priced_to_limit }
import ./pending { Pending }

// `roots` has the new position of each line that was asked for.
pub data Trimmed<Item: Owned> { lines: List<Line<Item>>, roots: List<Size> }

// Returns the lines at `roots` and those that they're made from, in the same order. Its callers'
// proofs read through it, to the claims on `needed_lines_in`.
pub fn needed_lines<Item: Key + Copy + Owned>(lines: [Line<Item>], roots: [Size]) -> Trimmed<Item> {
  proved require every root in roots { root < lines.size }
  proved require refers_back(lines)

  var workspace = Workspace(lines.size)
  needed_lines_in(lines, roots, edit workspace)
}

// The room that trimming takes. A comparison's entries share one, so that none takes time for the
// lines that it doesn't need.
pub type Workspace { pending: Pending, moved_to: List<Size> }

pub fn Workspace.new(size: Size) -> Workspace {
  claim result.is_ready_for(size)

  Workspace { pending: Pending(size), moved_to: List<Size>.filled(size, 0) }
}

pub spec fn Workspace.is_ready_for(self, size: Int) -> Bool {
  @pending.flags.size == size and @pending.is_below(0) and @moved_to.size == size
}

// Does what `needed_lines` does, and leaves the workspace ready for another call.
pub fn needed_lines_in<Item: Key + Copy + Owned>(
  lines: [Line<Item>],
  roots: [Size],
  edit workspace: Workspace,
) -> Trimmed<Item> {
  proved require every root in roots { root < lines.size }
  proved require refers_back(lines), workspace.is_ready_for(lines.size)
  claim is_excerpt(result.lines, lines)
  claim result.roots.size == roots.size
    and every i, root in roots { is_copy(result.lines, result.roots[i], lines, root) }

  // These two say the same, by position and by item. The four calls' claims need the second, but
  // `with_amounts` needs one in a `proved require`, which has to keep to positions.
  claim are_all_used(result.lines, result.roots)
  claim has_just_needed_lines(result.lines, roots.map(root => lines[root].item))

  // Every caller meets this condition, but some importers' releases can't prove that. So it can't
  // be a `proved require` (README.md, "Changing the package").
  claim if has_no_repeats(lines) { has_no_repeats(result.lines) }

  claim if is_cheapest_first(lines) { is_cheapest_first(result.lines) }
  claim workspace.is_ready_for(lines.size)

  origins = needed_positions(lines, roots, edit workspace.pending)
  for to, from in origins {
    invariant workspace.is_ready_for(lines.size)
    invariant every earlier in 0..to { workspace.moved_to[origins[earlier]] == earlier }

    workspace.moved_to[from] = to
  }

  moved_to = workspace.moved_to
  kept = origins.map(from => Line {
    ..lines[from],
    sources: lines[from].sources.map(source => moved_to[source]),
  })

  proof are_copies(lines, roots, origins, moved_to, kept)
  Trimmed { lines: kept, roots: roots.map(root => moved_to[root]) }
}

// Sources always come before the line that uses them, so working back from the end finds them all.
fn needed_positions<Item: Key + Copy + Owned>(
  lines: [Line<Item>],
  roots: [Size],
  edit pending: Pending,
) -> List<Size> {
  proved require every root in roots { root < lines.size }
  proved require refers_back(lines), pending.flags.size == lines.size, pending.is_below(0)
  claim pending.flags.size == lines.size, pending.is_below(0)
  claim are_needed(lines, roots, result)

  var needed = List<Size>(), limit: Size = lines.size
  pending.add_all(roots)
  while pending.take_last(limit) is some(at) {
    invariant pending.flags.size == lines.size, limit <= lines.size, pending.is_below(limit)
    invariant every from in needed { limit <= from < lines.size }
    invariant needed.strictly_sorted((a, b) => a > b)
    invariant every from in 0..lines.size {
      (pending.flags[from] or needed.any(found => found == from))
        == is_root_or_source(lines, roots, needed, from)
    }

    decreases limit

    needed.push(at)
    pending.add_all(lines[at].sources)
    limit = at
  }

  needed.reverse()
  needed
}
