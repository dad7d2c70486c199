// Blocks 0 to 3 hold data, and 4 and 5 are spares.
fn small_controller() -> Controller {
  Controller.new(Geometry { blocks: 4, spares: 2, pages_per_block: 8 }, 4)
}

fn write_to(block: LogicalBlock, first_page: u32 = 0, page_count: u32 = 8) -> Command {
  Command { operation: :write, block, first_page, page_count }
}

test "a command goes from the queue to the flash, and then frees its tag" {
  var controller = small_controller()
  controller.submit(3, write_to(2))
  expect controller.stage(3) == :queued
  expect controller.dispatch() == Transfer { tag: 3, command: write_to(2), address: 2 }
  expect controller.stage(3) == :in_flight and controller.dispatch() is none
  controller.complete(3)
  expect controller.stage(3) == :idle and controller.transfer(3) is none
}

test "a command has to name pages within one block" {
  var controller = small_controller()
  expect controller.submit(0, write_to(4)) fails :no_such_block
  expect controller.submit(0, write_to(1, 0, 0)) fails :empty_range
  expect controller.submit(0, write_to(1, 7, 2)) fails :range_leaves_block
  expect controller.submit(0, write_to(1, 0xffff_ffff, 2)) fails :range_leaves_block
  controller.submit(0, write_to(1, 7, 1))
}

test "a full queue has no tag for another command" {
  var controller = small_controller()
  for tag in Tag(0)..4 { controller.submit(tag, write_to(1)) }
  _ = controller.dispatch()
  expect controller.submit(each(Tag(0), 3), write_to(2)) fails :tag_in_use
  expect controller.submit(4, write_to(2)) fails :no_such_tag
}

test "only a command that's in flight can complete" {
  var controller = small_controller()
  controller.submit(0, write_to(1))
  tag = each(Tag(0), 1, 4)
  expect controller.complete(tag) fails NotInFlight { .. }
  expect controller.stage(0) == :queued
}
