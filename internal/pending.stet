// A set of positions in a list, which are taken out from last to first.
//
// It has a flag for each position, and a heap of the blocks that have any. So a few positions are
// found quickly however long the list is, and many are found as quickly as one pass would.

const block_size = 64

pub type Pending {
  pub readonly flags: List<Bool>,
  blocks: Heap<Size>,

  // For each block, whether it's in the heap.
  is_queued: List<Bool>,
}
  claim @is_queued.size == @flags.size / block_size + 1
  claim every at, is_pending in @flags {
    if is_pending { @is_queued[at / block_size] }
  }

  claim every block, is_queued in @is_queued {
    if is_queued {
      any queued in @blocks.items() { queued == block }
    }
  }

  claim every block in @blocks.items() { block < @is_queued.size }
  claim is_heap(@blocks.items(), (a, b) => a > b)

// Returns an empty set, for a list of the given size.
pub fn Pending.new(size: Size) -> Pending {
  claim result.flags.size == size and result.is_below(0)

  Pending {
    flags: List.filled(size, false),
    blocks: Heap(),
    is_queued: List.filled(size / block_size + 1, false),
  }
}

pub spec fn Pending.is_below(self, limit: Int) -> Bool {
  every at, is_pending in @flags {
    if is_pending { at < limit }
  }
}

pub fn Pending.add_all(edit self, positions: [Size]) {
  proved require every position in positions { position < @flags.size }
  claim @flags.size == old @flags.size
  claim every at in 0..@flags.size {
    @flags[at] == ((old @flags)[at] or positions.any(position => position == at))
  }

  for position in positions { @add(position) }
}

fn Pending.add(edit self, position: Size) {
  proved require position < @flags.size
  claim @flags.size == old @flags.size
  claim every at in 0..@flags.size { @flags[at] == ((old @flags)[at] or at == position) }

  block = position / block_size
  if not @is_queued[block] {
    @blocks.push(block, (a, b) => a > b)
    @is_queued[block] = true
  }

  @flags[position] = true
}

// Removes the last position. They're all below `limit`, which saves looking at a flag twice.
pub fn Pending.take_last(edit self, limit: Size) -> Size? {
  proved require limit <= @flags.size, @is_below(limit)
  claim @flags.size == old @flags.size
  claim every at in 0..@flags.size { @flags[at] == ((old @flags)[at] and result != at) }
  claim if result is some(last) { last < limit and (old @flags)[last] }
  claim @is_below(result else 0)

  // When most positions are pending, it's usually the very next one.
  if limit > 0 and @flags[limit - 1] {
    @flags[limit - 1] = false
    return limit - 1
  }

  while @blocks.peek() is some(top) {
    decreases @blocks.size

    block = copy top
    for at in reverse block * block_size..min((block + 1) * block_size, limit) {
      if @flags[at] {
        @flags[at] = false
        return at
      }
    }

    @is_queued[block] = false
    @blocks.pop((a, b) => a > b)
  }

  none
}
