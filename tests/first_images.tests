// What has to wait for the first confirmed image, after a first boot or a load.

import remapper { Controller, Loaded, Remap }
import ./helpers {
  begin, dispatch_all, first_boot, go_ahead_for, images_around_a_move, load, new_controller,
  replace_block, restart, running_controller, save, save_and_confirm, submit,
}

with helpers.Numbers = helpers.Counter {}

// Expects no go-ahead, though the block has drained.
fn still_waiting(controller: Controller, take remap: Remap) -> Remap {
  expect controller.is_drained(remap)
  :waiting(unfinished) = controller.start_copy(take remap) else panic("it has a go-ahead")
  take unfinished
}

test "after a first boot, no command starts until an image is confirmed" {
  var controller = if each(true, false) { first_boot([7, 100, 3, 7]) } else { first_boot([]) }
  submit(edit controller, 0, :read, 5)
  expect controller.is_save_due() and controller.dispatch() is none
  image = save(edit controller)
  expect controller.is_save_due() and controller.dispatch() is none
  controller.confirm(image.receipt)
  expect not controller.is_save_due() and dispatch_all(edit controller) == [(0, 5)]
}

test "after a load, no command starts until a new image is confirmed" {
  (a, b) = images_around_a_move()
  after = restart([a, a, b, List.filled(a.size, u8(0xff))])
  expect after.taken == 2 and after.reasons == [none, none, none, :blank]
  var controller = take after.controller
  submit(edit controller, 0, :read, 2)
  submit(edit controller, 1, :read, 5)
  expect controller.is_save_due() and controller.dispatch() is none
  image = save(edit controller)
  expect controller.dispatch() is none
  controller.confirm(image.receipt)
  expect dispatch_all(edit controller) == [(0, 100), (1, 5)]
}

test "before any image is confirmed, a remap can begin and be canceled, but gets no go-ahead" {
  (a, _) = images_around_a_move()
  var controller = if each(true, false) { first_boot([]) } else { restart([a]).controller }
  remap = begin(edit controller, 2)
  expect remap.spare == 100
  unfinished = still_waiting(controller, take remap)
  controller.cancel(take unfinished)
  expect controller.free_spares() == 4

  var in_memory = new_controller()
  replace_block(edit in_memory, 2, to: 100)
}

test "after a load, an open remap gets no go-ahead until a new image is confirmed" {
  var before = running_controller()
  open = begin(edit before, 2)
  a = save(edit before)
  before.cancel(take open)

  Loaded { controller: loaded, remaps, .. } = load([a.bytes])
  var controller = loaded
  expect remaps.size == 1
  for remap in take remaps {
    unsaved = still_waiting(controller, take remap)
    image = save(edit controller)
    unconfirmed = still_waiting(controller, take unsaved)
    controller.confirm(image.receipt)
    go_ahead = go_ahead_for(controller, take unconfirmed)
    expect go_ahead.from() == 2 and go_ahead.to() == 100
    controller.commit(take go_ahead)
  }

  submit(edit controller, 0, :write, 2)
  expect controller.dispatch() is none
  save_and_confirm(edit controller)
  expect dispatch_all(edit controller) == [(0, 100)]
}

test "the first confirmed image ends the wait, even if a remap began after it was saved" {
  (a, _) = images_around_a_move()
  var controller = restart([a]).controller
  image = save(edit controller)
  submit(edit controller, 0, :read, 2)
  submit(edit controller, 1, :read, 5)
  remap = begin(edit controller, 2)
  unfinished = still_waiting(controller, take remap)

  controller.confirm(image.receipt)
  expect controller.is_save_due() and dispatch_all(edit controller) == [(1, 5)]
  go_ahead = go_ahead_for(controller, take unfinished)
  expect go_ahead.from() == 2 and go_ahead.to() == 100
  expect controller.dispatch() is none and controller.stage(0) == :queued
  controller.commit(take go_ahead)
}
