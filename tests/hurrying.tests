// Hurries queued commands, as firmware would.

import remapper { Controller, LogicalBlock, Operation, Tag }
import ./helpers { commit, dispatch_all, first_boot, new_controller, save_and_confirm, submit }

with helpers.Numbers = helpers.Counter {}

const sample: List<(Operation, LogicalBlock)> = [
  (:write, 10),
  (:write, 11),
  (:read, 12),
  (:read, 13),
]

// Gives the commands the tags 0, 1 and so on.
fn submit_all(edit controller: Controller, commands: [(Operation, LogicalBlock)]) {
  for tag, (operation, block) in commands { submit(edit controller, Tag(tag), operation, block) }
}

fn controller_with(commands: [(Operation, LogicalBlock)]) -> Controller {
  var controller = new_controller()
  submit_all(edit controller, commands)
  controller
}

fn start_order(edit controller: Controller) -> List<Tag> {
  dispatch_all(edit controller).map(((tag, _)) => tag)
}

test "a hurried command stays queued, and starts first" {
  var controller = controller_with(sample)
  controller.hurry(2)
  expect controller.stage(2) == :queued
  expect dispatch_all(edit controller) == [(2, 12), (0, 10), (1, 11), (3, 13)]
}

test "the command that was hurried last goes first" {
  var controller = controller_with(sample)
  for tag in [Tag(3), 1] { controller.hurry(tag) }
  expect start_order(edit controller) == [1, 3, 0, 2]
}

test "a command can be hurried again" {
  var controller = controller_with(sample)
  for tag in [Tag(3), 1, 3] { controller.hurry(tag) }
  expect start_order(edit controller) == [3, 1, 0, 2]
}

test "hurrying the first command changes nothing" {
  var controller = controller_with(sample)
  controller.hurry(0)
  expect start_order(edit controller) == [0, 1, 2, 3]
}

test "only a queued command can be hurried" {
  var controller = controller_with(sample)
  expect controller.dispatch()?.tag == 0
  expect controller.hurry(0) fails :in_flight
  expect controller.hurry(5) fails :idle
  expect controller.hurry(8) fails :no_such_tag
  expect start_order(edit controller) == [1, 2, 3]
}

test "a hurried tag's next command joins the back of the queue" {
  var controller = controller_with(sample)
  controller.hurry(3)
  expect controller.dispatch()?.tag == 3
  controller.complete(3)
  submit(edit controller, 3, :read, 20)
  expect start_order(edit controller) == [0, 1, 2, 3]
}

test "a command can be hurried past a held one" {
  var controller = controller_with(sample)
  remap = controller.begin_remap(10)
  expect controller.dispatch()?.tag == 1
  controller.hurry(3) catch e { panic("{e}") }
  expect start_order(edit controller) == [3, 2]
  commit(edit controller, take remap)
  expect dispatch_all(edit controller) == [(0, 100)]
}

test "hurrying makes no save due" {
  var controller = first_boot(bad_blocks: [12])
  save_and_confirm(edit controller)
  submit_all(edit controller, sample)
  controller.hurry(2)
  expect not controller.is_save_due()
  expect dispatch_all(edit controller) == [(2, 100), (0, 10), (1, 11), (3, 13)]
}

test "a hurried command takes its block's older commands along, and not its newer ones" {
  older = each(Operation.all)
  hurried = each(Operation.all)
  var controller = controller_with([
    (:write, 10),
    (older, 12),
    (:write, 11),
    (older, 12),
    (:write, 10),
    (hurried, 12),
    (:write, 12),
  ])
  controller.hurry(5)
  expect start_order(edit controller) == [1, 3, 5, 0, 2, 4, 6]
}

test "two hurried commands for one block start in the order they came" {
  var controller = controller_with([(:write, 10), (:write, 12), (:write, 11), (:read, 12)])
  for tag in each([Tag(1), 3], [Tag(3), 1]) { controller.hurry(tag) }
  expect start_order(edit controller) == [1, 3, 0, 2]
}

test "a hurried command stays held during its block's remap, and then goes first" {
  var controller = controller_with(sample)
  remap = controller.begin_remap(13)
  controller.hurry(3) catch e { panic("{e}") }
  expect controller.dispatch()?.tag == 0
  commit(edit controller, take remap)
  expect dispatch_all(edit controller) == [(3, 100), (1, 11), (2, 12)]
}

test "a commit reports hurried commands by tag, and starts them in the queue's order" {
  var controller = controller_with([(:write, 7)])
  for tag in [Tag(5), 1, 3] { submit(edit controller, tag, :write, 2) }
  remap = controller.begin_remap(2)
  expect controller.hurry(1) succeeds
  commit(edit controller, take remap)
  expect controller.redirected() == [1, 3, 5]
  expect dispatch_all(edit controller) == [(5, 100), (1, 100), (0, 7), (3, 100)]
}

test "a hurried command stays held until an image is confirmed, and then goes first" {
  var controller = first_boot(bad_blocks: [])
  submit_all(edit controller, sample)
  expect controller.dispatch() is none
  controller.hurry(2)
  expect controller.dispatch() is none
  save_and_confirm(edit controller)
  expect start_order(edit controller) == [2, 0, 1, 3]
}
