// Hurries queued commands, as firmware would.

import remapper {
  Command, Controller, Geometry, LogicalBlock, Operation, PhysicalBlock, Remap, Tag,
}

// Blocks 0 to 99 hold data, and the spares start at 100.
const geometry = Geometry { blocks: 100, spares: 4, pages_per_block: 64 }

const sample: List<(Operation, LogicalBlock)> = [
  (:write, 10),
  (:write, 11),
  (:read, 12),
  (:read, 13),
]

fn submit(edit controller: Controller, tag: Tag, operation: Operation, block: LogicalBlock) {
  command = Command { operation, block, first_page: 0, page_count: 16 }
  controller.submit(tag, command) catch e { panic("{e}") }
}

// Gives the commands the tags 0, 1 and so on.
fn submit_all(edit controller: Controller, commands: [(Operation, LogicalBlock)]) {
  for tag, (operation, block) in commands { submit(edit controller, Tag(tag), operation, block) }
}

fn controller_with(commands: [(Operation, LogicalBlock)]) -> Controller {
  var controller = Controller.new(geometry, queue_depth: 8, number: 0)
  submit_all(edit controller, commands)
  controller
}

// Starts every command that can start, and returns each one's tag and address.
fn dispatch_all(edit controller: Controller) -> List<(Tag, PhysicalBlock)> {
  var started = List<(Tag, PhysicalBlock)>()
  while controller.dispatch() is some(transfer) { started.push((transfer.tag, transfer.address)) }
  started
}

fn start_order(edit controller: Controller) -> List<Tag> {
  dispatch_all(edit controller).map(((tag, _)) => tag)
}

fn commit(edit controller: Controller, take remap: Remap) {
  :go_ahead(go_ahead) = controller.start_copy(take remap) else panic("the block hasn't drained")
  controller.commit(take go_ahead)
}

fn save_and_confirm(edit controller: Controller) {
  var bytes = List.filled(remapper.image_size(geometry), u8(0))
  receipt = controller.save(edit bytes)
  controller.confirm(receipt)
}

test "a hurried command stays queued, and starts first" {
  var controller = controller_with(sample)
  controller.hurry(2)
  expect controller.stage(2) == :queued
  expect dispatch_all(edit controller) == [(2, 12), (0, 10), (1, 11), (3, 13)]
}

test "the command that was hurried last goes first" {
  var controller = controller_with(sample)
  for tag in [Tag(3), 1] { controller.hurry(tag) }
  expect start_order(edit controller) == [1, 3, 0, 2]
}

test "a command can be hurried again" {
  var controller = controller_with(sample)
  for tag in [Tag(3), 1, 3] { controller.hurry(tag) }
  expect start_order(edit controller) == [3, 1, 0, 2]
}

test "hurrying the first command changes nothing" {
  var controller = controller_with(sample)
  controller.hurry(0)
  expect start_order(edit controller) == [0, 1, 2, 3]
}

test "only a queued command can be hurried" {
  var controller = controller_with(sample)
  expect controller.dispatch()?.tag == 0
  expect controller.hurry(0) fails :in_flight
  expect controller.hurry(5) fails :idle
  expect controller.hurry(8) fails :no_such_tag
  expect start_order(edit controller) == [1, 2, 3]
}

test "a hurried tag's next command joins the back of the queue" {
  var controller = controller_with(sample)
  controller.hurry(3)
  expect controller.dispatch()?.tag == 3
  controller.complete(3)
  submit(edit controller, 3, :read, 20)
  expect start_order(edit controller) == [0, 1, 2, 3]
}

test "a command can be hurried past a held one" {
  var controller = controller_with(sample)
  remap = controller.begin_remap(10)
  expect controller.dispatch()?.tag == 1
  controller.hurry(3) catch e { panic("{e}") }
  expect start_order(edit controller) == [3, 2]
  commit(edit controller, take remap)
  expect dispatch_all(edit controller) == [(0, 100)]
}

test "hurrying makes no save due" {
  var controller = Controller.first_boot(geometry, queue_depth: 8, number: 0, bad_blocks: [12])
  save_and_confirm(edit controller)
  submit_all(edit controller, sample)
  controller.hurry(2)
  expect not controller.is_save_due()
  expect dispatch_all(edit controller) == [(2, 100), (0, 10), (1, 11), (3, 13)]
}

test "a hurried command takes its block's older commands along, and not its newer ones" {
  older = each(Operation.all)
  hurried = each(Operation.all)
  var controller = controller_with([
    (:write, 10),
    (older, 12),
    (:write, 11),
    (older, 12),
    (:write, 10),
    (hurried, 12),
    (:write, 12),
  ])
  controller.hurry(5)
  expect start_order(edit controller) == [1, 3, 5, 0, 2, 4, 6]
}

test "two hurried commands for one block start in the order they came" {
  var controller = controller_with([(:write, 10), (:write, 12), (:write, 11), (:read, 12)])
  for tag in each([Tag(1), 3], [Tag(3), 1]) { controller.hurry(tag) }
  expect start_order(edit controller) == [1, 3, 0, 2]
}

test "a hurried command stays held during its block's remap, and then goes first" {
  var controller = controller_with(sample)
  remap = controller.begin_remap(13)
  controller.hurry(3) catch e { panic("{e}") }
  expect controller.dispatch()?.tag == 0
  commit(edit controller, take remap)
  expect dispatch_all(edit controller) == [(3, 100), (1, 11), (2, 12)]
}

test "a hurried command stays held until an image is confirmed, and then goes first" {
  var controller = Controller.first_boot(geometry, queue_depth: 8, number: 0, bad_blocks: [])
  submit_all(edit controller, sample)
  expect controller.dispatch() is none
  controller.hurry(2)
  expect controller.dispatch() is none
  save_and_confirm(edit controller)
  expect start_order(edit controller) == [2, 0, 1, 3]
}
