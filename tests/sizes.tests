// The smallest and largest arrays and queues, which generated tests don't reach.

import remapper { Controller, Geometry, LogicalBlock, PhysicalBlock }
import ./helpers { expect_no_remaps, new_number, replace_block, save, save_and_confirm, write_to }

with helpers.Numbers = helpers.Counter {}

test "an array with nothing in it refuses everything" {
  var controller =
    Controller.new(Geometry { blocks: 0, spares: 0, pages_per_block: 0 }, 0, new_number())
  expect controller.lookup(0) is none and controller.state(0) is none
  expect controller.dispatch() is none and controller.waiting_remaps() == []
  expect controller.submit(0, write_to(0)) fails :no_such_tag
  expect controller.hurry(0) fails :no_such_tag
  expect replace_block(edit controller, 0) fails :no_such_block
}

test "a block with no spare stays in service" {
  var controller =
    Controller.new(Geometry { blocks: 1, spares: 0, pages_per_block: 1 }, 1, new_number())
  controller.submit(0, write_to(0))
  expect replace_block(edit controller, 0) fails :no_spare
  expect controller.dispatch()?.address == 0
}

test "one block can wear through every spare" {
  var controller =
    Controller.new(Geometry { blocks: 1, spares: 1000, pages_per_block: 1 }, 1, new_number())
  controller.submit(0, write_to(0))
  for failed in u32(0)..1000 { replace_block(edit controller, PhysicalBlock(failed)) }
  expect controller.dispatch()?.address == 1000 and controller.free_spares() == 0
}

test "a full NVMe queue on a million blocks is redirected in order" {
  blocks: u32 = 1 << 20
  depth: u32 = 65_536
  var controller =
    Controller.new(Geometry { blocks, spares: 1, pages_per_block: 1 }, depth, new_number())
  for tag in reverse 0..depth {
    controller.submit(tag, write_to(LogicalBlock(blocks - 1 - tag % 2)))
  }

  replace_block(edit controller, PhysicalBlock(blocks - 1))
  expect controller.redirected() == List.filled_by(depth / 2, i => u32(2 * i))
  for tag in reverse 0..depth {
    transfer = controller.dispatch() else panic("a command was lost")
    expect transfer.tag == tag
    expect transfer.address == PhysicalBlock(if tag % 2 == 0 { blocks } else { blocks - 2 })
  }
}

// If each dispatch looked at the held commands again, this would take billions of steps, and run
// into the limit on a test.
test "commands pass a full NVMe queue of held ones without looking at them" {
  depth: u32 = 65_536
  last = depth - 1
  var controller =
    Controller.new(Geometry { blocks: 2, spares: 1, pages_per_block: 1 }, depth, new_number())
  for tag in 0..last { controller.submit(tag, write_to(0)) }
  remap = controller.begin_remap(0)
  for _ in 0..2 * depth {
    controller.submit(last, write_to(1)) catch e { panic("{e}") }
    expect controller.dispatch()?.tag == last
    controller.complete(last) catch e { panic("{e}") }
  }

  controller.cancel(take remap)
  for tag in 0..last { expect controller.dispatch()?.tag == tag }
}

// The proof about steps sees only the work that line.stet counts. If each call moved or searched
// the commands that are waiting, this would take minutes, and run into the limit on a test.
test "commands go through a long, full queue without moving the others" {
  depth: u32 = 1 << 19
  var controller =
    Controller.new(Geometry { blocks: 1, spares: 0, pages_per_block: 1 }, depth, new_number())
  for tag in 0..depth { controller.submit(tag, write_to(0)) }
  for number in 0..2 * depth {
    tag = number % depth
    expect controller.dispatch()?.tag == tag
    controller.complete(tag)
    controller.submit(tag, write_to(0))
  }
}

// If each command that goes along moved all those that it passes, this would take tens of billions
// of steps, and run into the limit on a test.
test "a hurry takes half of a long, full queue past the other half" {
  depth: u32 = 1 << 19
  var controller =
    Controller.new(Geometry { blocks: 2, spares: 0, pages_per_block: 1 }, depth, new_number())
  for tag in 0..depth { controller.submit(tag, write_to(LogicalBlock(tag % 2))) }
  for _ in 0..4 {
    for tag in [depth - 2, depth - 1] { controller.hurry(tag) }
  }

  for first in [u32(1), 0] {
    for tag in first..depth by 2 { expect controller.dispatch()?.tag == tag }
  }
}

test "an array with nothing in it can be saved and loaded" {
  geometry = Geometry { blocks: 0, spares: 0, pages_per_block: 0 }
  expect Controller.first_boot(geometry, 0, new_number(), bad_blocks: [0]) fails :no_such_block(0)
  var controller = Controller.first_boot(geometry, 0, new_number(), bad_blocks: [])
  image = save(edit controller)
  taken = expect_no_remaps(Controller.load(geometry, 0, new_number(), [[], image.bytes])).taken
  expect taken == 1
}

// If a save looked at every block, or a confirmation that moves nothing had dispatch look at the
// held commands again, this would take billions of steps, and run into the limit on a test.
test "saves and commands stay cheap on a million blocks, behind a full queue that's held" {
  geometry = Geometry { blocks: 1 << 20, spares: 2, pages_per_block: 1 }
  depth: u32 = 65_536
  last = depth - 1
  var controller = Controller.first_boot(geometry, depth, new_number(), bad_blocks: [])
  first = save(edit controller).receipt
  controller.confirm(first)
  for tag in 0..last { controller.submit(tag, write_to(0)) }
  replace_block(edit controller, 0)
  for _ in 0..2 * depth {
    _ = save(edit controller)
    controller.confirm(first)
    controller.submit(last, write_to(1))
    expect controller.dispatch()?.tag == last
    controller.complete(last)
  }

  save_and_confirm(edit controller)
  for tag in 0..last { expect controller.dispatch()?.tag == tag }
}

test "a first boot and a load keep up with a quarter of a million bad blocks" {
  count: u32 = 1 << 18
  geometry = Geometry { blocks: count, spares: count, pages_per_block: 1 }
  bad_blocks = List.filled_by(count, i => PhysicalBlock(u32(count - 1 - i)))
  var first = Controller.first_boot(geometry, 1, new_number(), bad_blocks)
  image = save(edit first)
  controller =
    expect_no_remaps(Controller.load(geometry, 1, new_number(), [image.bytes])).controller
  for block in 0..count {
    expect controller.lookup(LogicalBlock(block)) == PhysicalBlock(count + block)
  }
}
