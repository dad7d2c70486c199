// Saves and receipts, and which commands a confirmed image releases after a move.

import remapper { Controller, Geometry }
import ./helpers {
  begin, dispatch_all, expect_no_remaps, new_controller, new_number, replace_block, restart,
  running_controller, save, save_and_confirm, submit, usual_geometry,
}

with helpers.Numbers = helpers.Counter {}

test "a buffer that's one byte too short is refused, and left as it was" {
  large = Geometry { blocks: 16_777_216, spares: 1000, pages_per_block: 64 }
  size = remapper.image_size(large)
  expect size <= 8064
  var controller = Controller.first_boot(large, queue_depth: 8, new_number(), bad_blocks: [])
  var buffer = List.filled(size - 1, u8(0xaa))
  expect controller.save(edit buffer) fails :buffer_too_short(8040)
  expect buffer == List.filled(size - 1, u8(0xaa))

  buffer.extend([0xaa, 0xaa])
  _ = controller.save(edit buffer)
  expect buffer[size - 1] == 0 and buffer[size] == 0xaa
}

test "a controller that's only in memory waits for no image, and can't be saved" {
  var controller = new_controller()
  submit(edit controller, 0, :write, 2)
  replace_block(edit controller, 2, to: 100)
  expect dispatch_all(edit controller) == [(0, 100)] and not controller.is_save_due()
  var buffer = List.filled(4096, u8(0xaa))
  expect controller.save(edit buffer) fails :not_lasting
  expect buffer == List.filled(4096, u8(0xaa))
}

test "a moved block's commands wait for a confirmed image, while other blocks carry on" {
  var controller = running_controller()
  submit(edit controller, 0, :write, 2)
  submit(edit controller, 1, :read, 5)
  submit(edit controller, 2, :read, 2)
  replace_block(edit controller, 2, to: 100)
  expect controller.redirected() == [0, 2]
  expect dispatch_all(edit controller) == [(1, 5)]

  image = save(edit controller)
  expect controller.dispatch() is none and controller.is_save_due()
  controller.confirm(image.receipt)
  expect not controller.is_save_due()
  expect dispatch_all(edit controller) == [(0, 100), (2, 100)]
}

test "a receipt releases only the moves in its image, and a late one undoes nothing" {
  var controller = running_controller()
  replace_block(edit controller, 2, to: 100)
  a = save(edit controller)
  b = save(edit controller)
  replace_block(edit controller, 3, to: 101)
  controller.confirm(a.receipt)
  submit(edit controller, 0, :write, 2)
  submit(edit controller, 1, :write, 3)
  expect dispatch_all(edit controller) == [(0, 100)] and controller.is_save_due()

  save_and_confirm(edit controller)
  expect dispatch_all(edit controller) == [(1, 101)]
  controller.confirm(b.receipt)
  submit(edit controller, 2, :write, 3)
  expect not controller.is_save_due() and dispatch_all(edit controller) == [(2, 101)]
}

test "a block that's moved twice waits for its latest move, even through a cancel" {
  var controller = running_controller()
  submit(edit controller, 0, :write, 2)
  replace_block(edit controller, 2, to: 100)
  a = save(edit controller)
  canceled = begin(edit controller, 100)
  controller.cancel(take canceled)
  expect controller.dispatch() is none

  replace_block(edit controller, 100, to: 101)
  controller.confirm(a.receipt)
  expect controller.dispatch() is none
  b = save(edit controller)
  controller.confirm(b.receipt)
  expect dispatch_all(edit controller) == [(0, 101)]

  older = restart([a.bytes]).controller
  expect older.lookup(2) == 100 and older.state(101) == :free
  expect restart([a.bytes, b.bytes]).taken == 1 and restart([b.bytes, a.bytes]).taken == 0
}

test "confirming doesn't release a block with an open remap" {
  var controller = running_controller()
  submit(edit controller, 0, :write, 2)
  replace_block(edit controller, 2, to: 100)
  remap = begin(edit controller, 100)
  save_and_confirm(edit controller)
  expect not controller.is_save_due() and controller.dispatch() is none

  // The cancel makes a save due, but it moves nothing, so the write needn't wait.
  controller.cancel(take remap)
  expect controller.is_save_due() and dispatch_all(edit controller) == [(0, 100)]
}

test "a receipt from before a restart releases nothing" {
  var first = running_controller()
  a = save(edit first)
  replace_block(edit first, 3, to: 100)
  lost = save(edit first)

  // README.md forbids reusing the number, but with a new one the receipt would panic.
  loaded = Controller.load(usual_geometry, queue_depth: 8, number: first.number, [a.bytes])
  var second = expect_no_remaps(take loaded).controller
  save_and_confirm(edit second)
  submit(edit second, 0, :write, 2)
  replace_block(edit second, 2, to: 100)
  _ = save(edit second)
  second.confirm(lost.receipt)
  expect second.is_save_due() and second.dispatch() is none
}
