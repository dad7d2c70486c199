// The order in which queued commands came. A command that can't start yet is skipped, and keeps its
// place, so that dispatch looks at it once and not on every call.

import cost

// Names a command from when it's submitted until it completes. The host chooses it, as in SATA's
// NCQ, from 0 up to the queue's depth.
pub type Tag = u32

// The buffer holds the tags that were skipped, then a gap, and then the tags that are still ahead.
// It has room for twice as many as the line holds, so that closing the gap is rare.
pub type Line { buffer: List<Tag>, skipped_end: Size, head: Size, tail: Size }
  where skipped_end <= head <= tail <= buffer.size

pub spec fn Line.skipped(self) -> [Tag] { @buffer[..@skipped_end] }
pub spec fn Line.ahead(self) -> [Tag] { @buffer[@head..@tail] }
pub spec fn Line.capacity(self) -> Int { @buffer.size / 2 }

// The whole line, oldest first.
pub spec fn Line.tags(self) -> [Tag] { @skipped() + @ahead() }

// Steps that have been paid for and not yet taken: one to look at each tag that's ahead, and one
// for each place in the gap, toward closing it.
pub spec fn Line.prepaid(self) -> Int { @tail - @skipped_end }

pub fn Line.new(capacity: u32) -> Line {
  claim result.tags() == [] and result.capacity() == capacity

  Line { buffer: List.filled(2 * Int(capacity), Tag(0)), skipped_end: 0, head: 0, tail: 0 }
}

pub fn Line.push(edit self, tag: Tag) {
  proved require @tags().size < @capacity()
  claim @skipped() == (old self).skipped() and @ahead() == (old self).ahead() + [tag]
  claim @capacity() == (old self).capacity()
  claim cost.steps() + @prepaid() <= (old self).prepaid() + 2

  if @tail == @buffer.size {
    count = @tail - @head
    @buffer.copy_items(@head, @skipped_end, count)
    @head = @skipped_end
    @tail = @skipped_end + count
  }

  @buffer[@tail] = tag
  @tail += 1
}

// Returns the oldest tag that hasn't been skipped.
pub fn Line.peek(self) -> Tag? {
  claim result == @ahead().first()

  if @head < @tail { @buffer[@head] } else { none }
}

// Removes the tag that peek returns.
pub fn Line.pop(edit self) {
  require @peek() is not none
  claim @skipped() == (old self).skipped() and @ahead() == (old self).ahead()[1..]
  claim @capacity() == (old self).capacity()

  @head += 1
}

// Passes over the tag that peek returns.
pub fn Line.skip(edit self) {
  require @peek() is not none
  claim @skipped() == (old self).skipped() + [(old self).ahead()[0]]
  claim @ahead() == (old self).ahead()[1..]
  claim @tags() == (old self).tags() and @capacity() == (old self).capacity()

  @buffer[@skipped_end] = @buffer[@head]
  @head += 1
  @skipped_end += 1
}

// Goes back to the oldest tag, as if none had been skipped.
pub fn Line.rewind(edit self) {
  claim @skipped() == [] and @ahead() == (old self).tags()
  claim @capacity() == (old self).capacity()

  count = @skipped_end
  @buffer.copy_items(0, @head - count, count)
  @skipped_end = 0
  @head -= count
}
