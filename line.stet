// The order of the queued commands, which is the order they came in unless one is hurried. A
// command that can't start yet is skipped, and keeps its place, so that dispatch looks at it once
// and not on every call.

// Names a command from when it's submitted until it completes. The host chooses it, as in SATA's
// NCQ, from 0 up to the queue's depth.
pub type Tag = u32

spec data Steps { count: Int }

// The buffer holds the tags that were skipped, then a gap, and then the tags that are still ahead.
// It has room for twice as many as the line holds, so that closing the gap is rare, and a
// hurry has space to work in.
pub type Line {
  buffer: List<Tag>,
  skipped_end: Size,
  head: Size,
  tail: Size,
  work: ProofOnly<Steps> = proof_only(Steps { count: 0 }),
} where skipped_end <= head <= tail <= buffer.size

pub spec fn Line.skipped(self) -> [Tag] { @buffer[..@skipped_end] }
pub spec fn Line.ahead(self) -> [Tag] { @buffer[@head..@tail] }
pub spec fn Line.capacity(self) -> Int { @buffer.size / 2 }

// The whole line, from front to back.
pub spec fn Line.tags(self) -> [Tag] { @skipped() + @ahead() }

// The work done so far: a step for each time that a tag was added, removed, skipped or moved.
pub spec fn Line.steps(self) -> Int { @work.count }

// The steps that have been taken, and those that are paid for in advance: one to look at each tag
// that's ahead, and one for each place in the gap, toward closing it.
pub spec fn Line.paid(self) -> Int { @steps() + @tail - @skipped_end }

pub fn Line.new(capacity: u32) -> Line {
  claim result.tags() == [] and result.capacity() == capacity

  Line { buffer: List.filled(2 * Int(capacity), Tag(0)), skipped_end: 0, head: 0, tail: 0 }
}

pub fn Line.push(edit self, tag: Tag) {
  proved require @tags().size < @capacity()
  claim @skipped() == (old self).skipped() and @ahead() == (old self).ahead() + [tag]
  claim @capacity() == (old self).capacity() and @paid() <= (old self).paid() + 2

  if @tail == @buffer.size { @close_gap() }
  @buffer[@tail] = tag
  @tail += 1
  @work = proof_only(Steps { count: @steps() + 1 })
}

fn Line.close_gap(edit self) {
  count = @tail - @head
  @buffer.copy_items(@head, @skipped_end, count)
  @head = @skipped_end
  @tail = @skipped_end + count
  @work = proof_only(Steps { count: @steps() + count })
}

// Returns the first tag that hasn't been skipped.
pub fn Line.peek(self) -> Tag? {
  claim result == @ahead().first()

  if @head < @tail { @buffer[@head] } else { none }
}

// Removes the tag that peek returns.
pub fn Line.pop(edit self) {
  require @peek() is not none
  claim @skipped() == (old self).skipped() and @ahead() == (old self).ahead()[1..]
  claim @capacity() == (old self).capacity()

  @head += 1
  @work = proof_only(Steps { count: @steps() + 1 })
}

// Passes over the tag that peek returns.
pub fn Line.skip(edit self) {
  require @peek() is not none
  claim @skipped() == (old self).skipped() + [(old self).ahead()[0]]
  claim @ahead() == (old self).ahead()[1..]
  claim @tags() == (old self).tags() and @capacity() == (old self).capacity()

  @buffer[@skipped_end] = @buffer[@head]
  @head += 1
  @skipped_end += 1
  @work = proof_only(Steps { count: @steps() + 1 })
}

// Goes back to the first tag, as if none had been skipped.
pub fn Line.rewind(edit self) {
  claim @skipped() == [] and @ahead() == (old self).tags()
  claim @capacity() == (old self).capacity()

  count = @skipped_end
  @buffer.copy_items(0, @head - count, count)
  @skipped_end = 0
  @head -= count
  @work = proof_only(Steps { count: @steps() + count })
}

// Of the tags up to and including last, moves those that are chosen to the front. Then none counts
// as skipped.
pub fn Line.hurry(edit self, last: Tag, is_chosen: pure fn(Tag) -> Bool) {
  proved require @tags().has(last) and @tags().size <= @capacity()
  claim @skipped() == [] and @tags() == hurried((old self).tags(), last, is_chosen)
  claim @capacity() == (old self).capacity() and @paid() <= (old self).paid() + 4 * @capacity()

  @close_gap()
  @skipped_end = 0
  @head = 0
  count = @tail
  end = (@buffer[..count].find(last) else panic("the tag is in line")) + 1
  partition(edit @buffer[..count][..end], edit @buffer[count..], is_chosen)

  // Each of those tags was passed over in the search, and then moved at most twice.
  @work = proof_only(Steps { count: @steps() + 3 * end })
}

// Puts the chosen tags before the others, and keeps the order within each group.
fn partition(edit tags: [Tag], edit scratch: [Tag], is_chosen: pure fn(Tag) -> Bool) {
  proved require tags.size <= scratch.size
  claim tags == (old tags).filter(is_chosen) + (old tags).filter(tag => not is_chosen(tag))

  var chosen: Size = 0, passed: Size = 0
  for at in 0..tags.size {
    invariant chosen + passed == at and tags[at..] == (old tags)[at..]
    invariant tags[..chosen] == (old tags)[..at].filter(is_chosen)
    invariant scratch[..passed] == (old tags)[..at].filter(each => not is_chosen(each))

    tag = tags[at]
    if is_chosen(tag) {
      tags[chosen] = tag
      chosen += 1
    } else {
      scratch[passed] = tag
      passed += 1
    }
  }

  tags[chosen..].copy_from(scratch[..passed])
}

// The order that a hurry leaves: the chosen tags up to last, those that they passed, and the rest.
pub spec fn hurried(tags: [Tag], last: Tag, is_chosen: fn(Tag) -> Bool) -> [Tag] {
  at = tags.find(last) else return tags
  end = at + 1
  tags[..end].filter(is_chosen) + tags[..end].filter(tag => not is_chosen(tag)) + tags[end..]
}

// Tags that are all chosen, or all not, keep their order.
pub proof fn hurry_keeps_a_group_in_order(
  tags: [Tag],
  last: Tag,
  is_chosen: fn(Tag) -> Bool,
  is_in_group: fn(Tag) -> Bool,
) {
  require (every tag in tags { not is_in_group(tag) or is_chosen(tag) })
    or (every tag in tags { not is_in_group(tag) or not is_chosen(tag) })
  claim hurried(tags, last, is_chosen).filter(is_in_group) == tags.filter(is_in_group)

  if tags.find(last) is some(at) {
    front = tags[..at + 1]
    rest = tags[at + 1..]
    chosen = front.filter(is_chosen)
    passed = front.filter(tag => not is_chosen(tag))
    filter_twice(front, is_chosen, is_in_group)
    filter_twice(front, tag => not is_chosen(tag), is_in_group)
    filter_join(chosen, passed, is_in_group)
    filter_join(chosen + passed, rest, is_in_group)
    filter_join(front, rest, is_in_group)
  }
}

proof fn filter_twice(tags: [Tag], first: fn(Tag) -> Bool, second: fn(Tag) -> Bool) {
  claim if every tag in tags { not second(tag) or first(tag) } {
    tags.filter(first).filter(second) == tags.filter(second)
  }

  claim if every tag in tags { not second(tag) or not first(tag) } {
    tags.filter(first).filter(second) == []
  }
}

// Only chosen tags are left ahead of the last one.
pub proof fn hurry_passes_the_others(tags: [Tag], last: Tag, is_chosen: fn(Tag) -> Bool) {
  require is_chosen(last)
  claim if hurried(tags, last, is_chosen).find(last) is some(at) {
    every ahead in hurried(tags, last, is_chosen)[..at] { is_chosen(ahead) }
  }
}
