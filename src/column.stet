// The segments that a sweep line cuts, from the bottom up. They're kept in short blocks, so that a
// change moves few of them. A SortedMap won't do, since their order depends on where the line is.

// Where a segment is, compared with the place that's being looked for.
pub type Level = below | through | above

pub type Column {
  blocks: List<List<Size>>,  // There's at least one, and only a lone one may be empty.
  block_size: Size,
}

// Some neighboring segments, or a gap between two. It's good until the column next changes.
pub type Run { block: Size, start: Size, end: Size }

pub fn Column.new(block_size: Size) -> Column {
  require block_size > 0

  Column { blocks: [[]], block_size }
}

// Finds the segments that go through a place, and gathers them in one block.
pub fn Column.find(edit self, level: fn(Size) -> Level) -> Run {
  block = @blocks[..@blocks.size - 1].partition_point(ids => level(ids[ids.size - 1]) is :below)
  start = @blocks[block].partition_point(id => level(id) is :below)
  var end = start
  loop {
    while end < @blocks[block].size and level(@blocks[block][end]) is :through { end += 1 }
    run = Run { block, start, end }
    if not (@above(run) is some(next) and level(next) is :through) { return run }
    following = @blocks.remove(block + 1)
    @blocks[block].append(following)
  }
}

pub fn Column.members(self, run: Run) -> [Size] { @blocks[run.block][run.start..run.end] }

pub fn Column.below(self, run: Run) -> Size? {
  if run.start > 0 { return @blocks[run.block][run.start - 1] }
  (try @blocks.get(run.block - 1)).last()
}

pub fn Column.above(self, run: Run) -> Size? {
  @blocks[run.block].get(run.end) else (try @blocks.get(run.block + 1)).first()
}

pub fn Column.replace(edit self, run: Run, ids: [Size]) {
  edit block = @blocks[run.block]
  block.remove_range(run.start, run.end)
  for offset, id in ids { block.insert(run.start + offset, id) }

  while @blocks[run.block].size > 2 * @block_size {
    top = @blocks[run.block].split_off(@blocks[run.block].size - @block_size)
    @blocks.insert(run.block + 1, top)
  }

  if @blocks[run.block].is_empty() and @blocks.size > 1 { _ = @blocks.remove(run.block) }
}
