fn write_to(tag: Tag, block: u32) -> Transfer {
  command = Command { operation: :write, block: LogicalBlock(block), first_page: 0, page_count: 2 }
  Transfer { tag, command, address: PhysicalBlock(block) }
}

test "commands start in the order they came, whatever their tags" {
  var queue = Queue.new(3)
  for tag in [Tag(2), 0, 1] { queue.add(write_to(tag, 7)) }
  for tag in [Tag(2), 0, 1] { expect queue.start_next(_ => false) == write_to(tag, 7) }
  expect queue.start_next(_ => false) is none
}

test "a tag can be used again once its command has finished" {
  var queue = Queue.new(1)
  for block in u32(0)..5 {
    queue.add(write_to(0, block))
    expect queue.stage(0) == :queued
    expect queue.start_next(_ => false) == write_to(0, block)
    expect queue.stage(0) == :in_flight
    queue.finish(0)
    expect queue.stage(0) == :idle and queue.transfer(0) is none
  }
}

test "a held block's commands are passed over, and then go first" {
  var queue = Queue.new(4)
  for tag, block in [u32(7), 8, 7, 8] { queue.add(write_to(Tag(tag), block)) }
  expect queue.start_next(block => block == 7)?.tag == 1

  queue.rewind()
  for tag in [Tag(0), 2, 3] { expect queue.start_next(_ => false)?.tag == tag }
}
