// Takes a failed block through each step of its repair, as a caller would.

import remapper { Controller, NotInFlight, PhysicalBlock, RemapError }
import ./helpers {
  begin, dispatch_all, go_ahead_for, new_controller, replace_block, running_controller, submit,
}

with helpers.Numbers = helpers.Counter {}

test "the copy waits for a write in flight, and a queued read then goes to the spare" {
  var controller = new_controller()
  submit(edit controller, 0, :write, 2)
  _ = controller.dispatch()
  submit(edit controller, 1, :read, 2)
  remap = controller.begin_remap(2)
  expect remap.spare == 100
  :waiting(unfinished) = controller.start_copy(take remap) else panic("tag 0 is in flight")

  controller.complete(0) catch e { panic("{e}") }
  go_ahead = go_ahead_for(controller, take unfinished)
  expect go_ahead.from() == 2 and go_ahead.to() == 100
  expect controller.dispatch() is none

  controller.commit(take go_ahead)
  expect controller.redirected() == [1]
  started = controller.dispatch() else panic("tag 1 is still held")
  expect started.tag == 1 and started.address == 100
}

// test/misuse.sh shows that the first go-ahead can't be used again.
test "a remap that's begun again after a cancel needs its own go-ahead" {
  var controller = new_controller()
  canceled = controller.begin_remap(2)
  first = go_ahead_for(controller, take canceled)
  controller.cancel(first.into_remap())
  expect controller.state(2) == :serving(2) and controller.free_spares() == 4

  submit(edit controller, 0, :write, 2)
  expect controller.dispatch()?.address == 2
  remap = controller.begin_remap(2)
  expect remap.spare == 100
  :waiting(unfinished) = controller.start_copy(take remap) else panic("tag 0 is in flight")

  controller.complete(0) catch e { panic("{e}") }
  second = go_ahead_for(controller, take unfinished)
  controller.commit(take second)
  expect controller.lookup(2) == 100
}

// README.md warns of this: the controller can't tell which of a tag's commands a completion is for.
test "a repeated completion is refused only until the tag's next command starts" {
  var controller = new_controller()
  submit(edit controller, 0, :write, 5)
  expect dispatch_all(edit controller) == [(0, 5)]
  controller.complete(0)
  expect controller.complete(0) fails NotInFlight { tag: 0 }
  submit(edit controller, 0, :write, 2)
  expect controller.complete(0) fails NotInFlight { tag: 0 }

  expect dispatch_all(edit controller) == [(0, 2)]
  remap = controller.begin_remap(2)
  :waiting(unfinished) = controller.start_copy(take remap) else panic("tag 0 is in flight")
  expect controller.complete(0) succeeds
  go_ahead = go_ahead_for(controller, take unfinished)
  expect go_ahead.from() == 2 and go_ahead.to() == 100
  controller.commit(take go_ahead)
}

// Reports a block as bad, and returns the reason why no remap began.
fn refusal(edit controller: Controller, failed: PhysicalBlock) -> RemapError {
  _remap = controller.begin_remap(failed) catch e { return e }
  panic("the report should have been refused")
}

test "a bad spare doesn't look like a late report, and isn't put into service" {
  var controller = new_controller()
  remap = controller.begin_remap(2)
  expect remap.spare == 100
  expect refusal(edit controller, 100) == :reserved_spare(2)
  expect refusal(edit controller, 101) == :free_spare
  expect controller.free_spares() == 3

  controller.cancel(take remap)
  controller.retire_spare(100)
  controller.retire_spare(101)
  replace_block(edit controller, 2)
  expect controller.lookup(2) == 102
  for late in [PhysicalBlock(2), 100, 101] {
    expect refusal(edit controller, late) == :already_retired
  }
}

test "a reserved spare's error names the physical block that failed" {
  var controller = new_controller()
  replace_block(edit controller, 2)
  remap = controller.begin_remap(100)
  expect remap.spare == 101
  expect refusal(edit controller, 101) == :reserved_spare(100)
  expect controller.retire_spare(101) fails :reserved_spare(100)
  controller.cancel(take remap)
}

test "a reserved spare is still named when no spare is free" {
  var controller = new_controller(spares: 1)
  remap = controller.begin_remap(2)
  expect remap.spare == 100
  expect refusal(edit controller, 100) == :reserved_spare(2)
  expect refusal(edit controller, 3) == :no_spare

  submit(edit controller, 0, :write, 3)
  expect controller.dispatch()?.address == 3
  controller.cancel(take remap)
}

test "a failed block goes back into service if its spare goes bad, and was the last" {
  var controller = new_controller(spares: 1)
  submit(edit controller, 0, :write, 2)
  remap = controller.begin_remap(2)
  expect remap.spare == 100 and controller.dispatch() is none
  expect refusal(edit controller, 100) == :reserved_spare(2)

  controller.cancel(take remap)
  controller.retire_spare(100)
  expect refusal(edit controller, 2) == :no_spare
  expect controller.state(2) == :serving(2) and dispatch_all(edit controller) == [(0, 2)]
}

test "a refusal to retire a spare says why, on any controller" {
  var controller = if each(true, false) { running_controller() } else { new_controller() }

  remap = begin(edit controller, 2)
  expect remap.spare == 100
  expect controller.retire_spare(101) succeeds
  expect controller.retire_spare(101) fails :already_retired
  expect controller.retire_spare(100) fails :reserved_spare(2)
  expect controller.retire_spare(2) fails :holds_data
  expect controller.retire_spare(5) fails :holds_data
  expect controller.retire_spare(104) fails :no_such_block
  controller.cancel(take remap)
}
