// The commands that have been submitted and haven't completed, each with its physical address.

part redirect

import ./blocks { LogicalBlock, PhysicalBlock }
import ./line { Line, Tag }

pub type Operation = read | write

// The pages are the command's atomic range, and are numbered within the block.
pub data Command { operation: Operation, block: LogicalBlock, first_page: u32, page_count: u32 }

// A command, and the one physical block that serves all of its pages.
pub data Transfer { tag: Tag, command: Command, address: PhysicalBlock }

pub type Stage = idle | queued | in_flight

// The three lists are by tag, and an idle tag's command and address mean nothing. The addresses
// have a list to themselves so that a pass over them reads no more than it needs.
pub type Queue {
  stages: List<Stage>,
  commands: List<Command>,
  addresses: List<PhysicalBlock>,
  line: Line,
  // The first report_size of these are the commands that the last redirection moved.
  report: List<Tag>,
  report_size: Size,
}
  claim @report.size == @stages.size and @report_size <= @report.size
  claim every i in 1..@report_size { @report[i - 1] < @report[i] }
  claim @commands.size == @stages.size
    and @addresses.size == @stages.size
    and @stages.size < 1 << 32
  claim @line.capacity() == @stages.size and @order().size == @stages.count_of(:queued)
  // Each queued command is in line exactly once, and no other is.
  claim every tag: Tag { @order().count_of(tag) == Int(@stage(tag) == :queued) }

// The queued commands, from front to back.
pub spec fn Queue.order(self) -> [Tag] { @line.tags() }

// The first few of those, which start_next has found to be held and won't look at again.
pub spec fn Queue.skipped(self) -> [Tag] { @line.skipped() }

pub spec fn Queue.steps(self) -> Int { @line.steps() }
pub spec fn Queue.paid(self) -> Int { @line.paid() }

pub fn Queue.new(depth: u32) -> Queue {
  claim result.depth() == depth and result.order() == []
  claim every tag: Tag { result.stage(tag) == :idle }

  unused = Command { operation: :read, block: 0, first_page: 0, page_count: 0 }
  Queue {
    stages: List.filled(depth, Stage.idle),
    commands: List.filled(depth, unused),
    addresses: List.filled(depth, PhysicalBlock(0)),
    line: Line.new(depth),
    report: List.filled(depth, Tag(0)),
    report_size: 0,
  }
}

pub fn Queue.depth(self) -> Size { @stages.size }

pub fn Queue.stage(self, tag: Tag) -> Stage {
  if tag < @depth() { @stages[tag] } else { :idle }
}

// Returns none if the tag is idle.
pub fn Queue.transfer(self, tag: Tag) -> Transfer? {
  if @stage(tag) == :idle { return none }
  Transfer { tag, command: @commands[tag], address: @addresses[tag] }
}

pub fn Queue.add(edit self, transfer: Transfer) {
  require transfer.tag < @depth() and @stage(transfer.tag) == :idle
  claim @stage(transfer.tag) == :queued and @transfer(transfer.tag) == transfer
  claim @order() == (old self).order() + [transfer.tag] and @skipped() == (old self).skipped()
  claim @changed_only(transfer.tag, old self)

  @line.push(transfer.tag)
  @stages[transfer.tag] = :queued
  @commands[transfer.tag] = transfer.command
  @addresses[transfer.tag] = transfer.address
}

// Starts the first command whose block isn't held. Call rewind whenever a block stops being held.
// It's too near the compiler's limit for inlining to leave that to chance, since a command takes
// twice as long without it.
pub inline fn Queue.start_next(edit self, is_held: pure fn(LogicalBlock) -> Bool) -> Transfer? {
  spec before = old self
  proved require every tag in @skipped() { is_held(@commands[tag].block) }
  claim every tag in @skipped() { is_held(@commands[tag].block) }
  claim match before.order().find_where(tag => not is_held(before.commands[tag].block)) {
    some(at) =>
      result == before.transfer(before.order()[at]) and @order() == before.order().without(at)
    none => result is none and @order() == before.order()
  }

  claim if result is some(started) {
    before.stage(started.tag) == :queued and @stage(started.tag) == :in_flight
  }

  claim every tag: Tag {
    @transfer(tag) == before.transfer(tag)
      and (result?.tag == tag or @stage(tag) == before.stage(tag))
  }

  claim @paid() <= before.paid() + 1

  while @line.peek() is some(tag) {
    invariant @paid() <= before.paid()
    invariant @order() == before.order() and @line.capacity() == @stages.size
    invariant every skipped in @skipped() { is_held(@commands[skipped].block) }
    decreases @line.ahead().size

    if not is_held(@commands[tag].block) {
      @line.pop()
      @stages[tag] = :in_flight
      return Transfer { tag, command: @commands[tag], address: @addresses[tag] }
    }

    @line.skip()
  }

  none
}

// Has start_next look again at the commands that were held.
pub fn Queue.rewind(edit self) {
  claim @skipped() == [] and @order() == (old self).order()
  claim @paid() <= (old self).paid() + 2 * @depth()

  @line.rewind()
}

// Moves a command to the front, along with its block's older commands, which it mustn't pass.
pub fn Queue.hurry(edit self, tag: Tag) {
  require @stage(tag) == :queued
  spec before = old self
  claim @order()
    == line.hurried(before.order(), tag, other => before.block_of(other) == before.block_of(tag))
  claim @skipped() == [] and @paid() <= before.paid() + 4 * @depth()

  block = @commands[tag].block
  prove every other in @order() { @stage(other) == :queued and other < @commands.size }
  @line.hurry(tag, other => {
    command = @commands.get(other) else panic("each tag in line has a command")
    command.block == block
  })

  // For the tags in line, that test is the same as the claim's.
  spec end = (before.order().find(tag) else 0) + 1
  proof filter_same(
    before.order()[..end],
    other => before.commands[other].block == block,
    other => before.block_of(other) == before.block_of(tag),
  )
  proof filter_same(
    before.order()[..end],
    other => not (before.commands[other].block == block),
    other => not (before.block_of(other) == before.block_of(tag)),
  )
}

pub fn Queue.finish(edit self, tag: Tag) {
  require @stage(tag) == :in_flight
  claim @stage(tag) == :idle and @changed_only(tag, old self)
  claim @order() == (old self).order() and @skipped() == (old self).skipped()

  @stages[tag] = :idle
}

pub simd fn Queue.has_in_flight(self, address: PhysicalBlock) -> Bool {
  claim result == any tag: Tag {
    @stage(tag) == :in_flight and @transfer(tag)?.address == address
  }

  var start: Size = 0
  while start < @depth() {
    end = min(start + group_size, @depth())
    if may_have(@addresses, start, address) {
      for tag in start..end {
        if @stages[tag] == :in_flight and @addresses[tag] == address { return true }
      }
    }

    start = end
  }

  false
}

// Points every queued command that addresses one physical block at another.
pub fn Queue.redirect(edit self, from: PhysicalBlock, to: PhysicalBlock) {
  spec before = old self
  claim every tag: Tag {
    @stage(tag) == before.stage(tag)
      and @transfer(tag) == match before.transfer(tag) {
        some(transfer) if before.is_queued_for(tag, from) => Transfer { ..transfer, address: to }
        unmoved => unmoved
      }
  }

  claim every tag: Tag {
    @redirected().count_of(tag) == Int(before.is_queued_for(tag, from))
  }

  claim @order() == before.order() and @skipped() == before.skipped() and @paid() == before.paid()

  @report_size = redirect_all(@stages, edit @addresses, from, to, edit @report)
}

// The commands that the last redirection moved, lowest tag first.
pub fn Queue.redirected(self) -> [Tag] { @report[..@report_size] }

pub spec fn Queue.block_of(self, tag: Tag) -> LogicalBlock? { @transfer(tag)?.command.block }

pub spec fn Queue.is_queued_for(self, tag: Tag, address: PhysicalBlock) -> Bool {
  @stage(tag) == :queued and @transfer(tag)?.address == address
}

pub spec fn Queue.changed_only(self, tag: Tag, before: Queue) -> Bool {
  @depth() == before.depth() and every other: Tag {
    other == tag
      or (@stage(other) == before.stage(other) and @transfer(other) == before.transfer(other))
  }
}
