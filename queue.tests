import ./tests/helpers { write_to }

fn transfer_to(tag: Tag, block: u32) -> Transfer {
  command = write_to(LogicalBlock(block), page_count: 2)
  Transfer { tag, command, address: PhysicalBlock(block) }
}

test "commands start in the order they came, whatever their tags" {
  var queue = Queue.new(3)
  for tag in [Tag(2), 0, 1] { queue.add(transfer_to(tag, 7)) }
  for tag in [Tag(2), 0, 1] { expect queue.start_next(_ => false) == transfer_to(tag, 7) }
  expect queue.start_next(_ => false) is none
}

test "a tag can be used again once its command has finished" {
  var queue = Queue.new(1)
  for block in u32(0)..5 {
    queue.add(transfer_to(0, block))
    expect queue.stage(0) == :queued
    expect queue.start_next(_ => false) == transfer_to(0, block)
    expect queue.stage(0) == :in_flight
    queue.finish(0)
    expect queue.stage(0) == :idle and queue.transfer(0) is none
  }
}

test "a held block's commands are passed over, and then go first" {
  var queue = Queue.new(4)
  for tag, block in [u32(7), 8, 7, 8] { queue.add(transfer_to(Tag(tag), block)) }
  expect queue.start_next(block => block == 7)?.tag == 1

  queue.rewind()
  for tag in [Tag(0), 2, 3] { expect queue.start_next(_ => false)?.tag == tag }
}

// A queue of this depth has three whole groups of addresses, and part of a fourth.
const long_depth: u32 = 3 * group_size + 5

type LongTag = u32 where it < long_depth

test "a long queue's drain test sees a command at any tag" {
  for tag in 0..long_depth {
    var queue = Queue.new(long_depth)
    queue.add(transfer_to(tag, 7))
    expect not queue.has_in_flight(7)
    _ = queue.start_next(_ => false)
    expect queue.has_in_flight(7) and not queue.has_in_flight(0)
    queue.finish(tag)
    expect not queue.has_in_flight(7)
  }
}

test "one pass does what redirecting one at a time does" (matches: List<(LongTag, Stage)>) {
  var stages = List.filled(long_depth, Stage.queued)
  var addresses = List.filled(long_depth, PhysicalBlock(1))
  var report = List.filled(long_depth, Tag(0))
  for (tag, stage) in matches {
    stages[tag] = stage
    addresses[tag] = 7
  }

  var plain_addresses = copy addresses, plain_report = copy report
  count = redirect_all(stages, edit addresses, 7, 9, edit report)
  expect count == redirect_one_at_a_time(stages, edit plain_addresses, 7, 9, edit plain_report)
  expect addresses == plain_addresses and report == plain_report
}
