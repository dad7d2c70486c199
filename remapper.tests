import ./tests/helpers { begin, commit, dispatch_all, write_to }

// Blocks 0 to 3 hold data, and 4 and 5 are spares.
fn small_controller() -> Controller {
  Controller.new(Geometry { blocks: 4, spares: 2, pages_per_block: 8 }, 4, number: 0)
}

test "a command goes from the queue to the flash, and then frees its tag" {
  var controller = small_controller()
  command = write_to(2, page_count: 8)
  controller.submit(3, command)
  expect controller.stage(3) == :queued
  expect controller.dispatch() == Transfer { tag: 3, command, address: 2 }
  expect controller.stage(3) == :in_flight and controller.dispatch() is none
  controller.complete(3)
  expect controller.stage(3) == :idle and controller.transfer(3) is none
}

test "a command has to name pages within one block" {
  var controller = small_controller()
  expect controller.submit(0, write_to(4)) fails :no_such_block
  expect controller.submit(0, write_to(1, 0, 0)) fails :empty_range
  expect controller.submit(0, write_to(1, 7, 2)) fails :range_leaves_block
  expect controller.submit(0, write_to(1, 0xffff_ffff, 2)) fails :range_leaves_block
  controller.submit(0, write_to(1, 7, 1))
}

test "a full queue has no tag for another command" {
  var controller = small_controller()
  for tag in Tag(0)..4 { controller.submit(tag, write_to(1)) }
  _ = controller.dispatch()
  expect controller.submit(each(Tag(0), 3), write_to(2)) fails :tag_in_use
  expect controller.submit(4, write_to(2)) fails :no_such_tag
}

test "only a command that's in flight can complete" {
  var controller = small_controller()
  controller.submit(0, write_to(1))
  tag = each(Tag(0), 1, 4)
  expect controller.complete(tag) fails NotInFlight { .. }
  expect controller.stage(0) == :queued
}

// Submits a write to each block, with the tags 0, 1 and so on.
fn controller_with_writes(targets: [LogicalBlock]) -> Controller {
  var controller = small_controller()
  for tag, block in targets {
    controller.submit(Tag(tag), write_to(block, page_count: 8)) catch e { panic("{e}") }
  }

  controller
}

test "a commit redirects the failed block's commands, and keeps their places" {
  var controller = controller_with_writes([2, 1, 2, 3])
  remap = controller.begin_remap(2)
  commit(edit controller, take remap)
  expect controller.redirected() == [0, 2] and controller.lookup(2) == 4
  expect dispatch_all(edit controller) == [(0, 4), (1, 1), (2, 4), (3, 3)]
}

test "the report of what was redirected stands until the next commit" {
  var controller = controller_with_writes([2, 1])
  expect controller.redirected() == []
  first = controller.begin_remap(2)
  commit(edit controller, take first)

  controller.submit(2, write_to(3))
  _ = dispatch_all(edit controller)
  controller.complete(0)
  second = controller.begin_remap(1)
  :waiting(unfinished) = controller.start_copy(take second) else panic("tag 1 is in flight")
  controller.cancel(take unfinished)
  expect controller.redirected() == [0]

  third = controller.begin_remap(0)
  commit(edit controller, take third)
  expect controller.redirected() == []
}

test "a remap waits for a command in flight, while other blocks carry on" {
  var controller = controller_with_writes([2, 2, 1])
  _ = controller.dispatch()
  remap = controller.begin_remap(2)
  expect not controller.is_drained(remap)
  :waiting(unfinished) = controller.start_copy(take remap) else panic("tag 0 is in flight")
  expect controller.transfer(0)?.address == 2 and controller.lookup(2) == 2
  expect dispatch_all(edit controller) == [(2, 1)]

  controller.complete(0) catch e { panic("{e}") }
  expect controller.is_drained(unfinished)
  commit(edit controller, take unfinished)
  expect controller.redirected() == [1]
  expect dispatch_all(edit controller) == [(1, 4)]
}

test "the go-ahead is given once the block has drained, and its commands stay held" {
  var controller = controller_with_writes([2, 2])
  _ = controller.dispatch()
  remap = controller.begin_remap(2)
  :waiting(unfinished) = controller.start_copy(take remap) else panic("tag 0 is in flight")

  controller.complete(0) catch e { panic("{e}") }
  :go_ahead(go_ahead) = controller.start_copy(take unfinished) else panic("tag 0 is done")
  expect go_ahead.from() == 2 and go_ahead.to() == 4
  expect controller.dispatch() is none
  controller.cancel(go_ahead.into_remap())
  expect dispatch_all(edit controller) == [(1, 2)]
}

test "a command that comes during a remap is held, and then redirected" {
  var controller = small_controller()
  remap = controller.begin_remap(2)
  controller.submit(3, write_to(2)) catch e { panic("{e}") }
  expect controller.dispatch() is none
  commit(edit controller, take remap)
  expect dispatch_all(edit controller) == [(3, 4)]
}

test "a cancel lets the held commands start where they were" {
  var controller = controller_with_writes([2, 1, 2])
  remap = controller.begin_remap(2)
  expect dispatch_all(edit controller) == [(1, 1)]
  controller.cancel(take remap)
  expect dispatch_all(edit controller) == [(0, 2), (2, 2)]
  expect controller.free_spares() == 2
}

test "one remap's end doesn't release another's commands" {
  var controller = controller_with_writes([2, 1, 2, 1])
  first = controller.begin_remap(2)
  second = begin(edit controller, 1)
  expect controller.dispatch() is none
  commit(edit controller, take second)
  expect dispatch_all(edit controller) == [(1, 5), (3, 5)]
  commit(edit controller, take first)
  expect dispatch_all(edit controller) == [(0, 4), (2, 4)]
}

test "the report names each waiting remap, and the commands that it waits for" {
  var controller = controller_with_writes([2, 1, 2, 3])
  _ = dispatch_all(edit controller)
  expect controller.waiting_remaps() == []
  first = controller.begin_remap(2)
  second = begin(edit controller, 1)
  expect controller.waiting_remaps()
    == [Wait { failed: 2, tag: 0 }, Wait { failed: 1, tag: 1 }, Wait { failed: 2, tag: 2 }]

  for tag in [Tag(0), 1] {
    controller.complete(tag) catch e { panic("{e}") }
  }

  expect controller.waiting_remaps() == [Wait { failed: 2, tag: 2 }]
  commit(edit controller, take second)
  controller.cancel(take first)
  expect controller.waiting_remaps() == []
}

test "a spare that fails during the copy gives way to the next" {
  var controller = controller_with_writes([2])
  first = controller.begin_remap(2)
  expect controller.retire_spare(4) fails :reserved_spare(2)
  controller.cancel(take first)
  controller.retire_spare(4)
  second = controller.begin_remap(2)
  commit(edit controller, take second)
  expect dispatch_all(edit controller) == [(0, 5)]
  expect controller.state(4) == :retired and controller.free_spares() == 0
}

test "a block that holds data can't be retired as a spare" {
  var controller = small_controller()
  remap = controller.begin_remap(2)
  commit(edit controller, take remap)
  expect controller.retire_spare(each(PhysicalBlock(1), 4)) fails :holds_data
  expect controller.retire_spare(2) fails :already_retired
  expect controller.retire_spare(6) fails :no_such_block
}

test "each refusal says what was wrong" {
  expect SubmitError.all.map(e => "{e}") == [
    "the tag isn't less than the queue's depth",
    "the tag's last command hasn't completed",
    "the array has no such block",
    "the command has no pages",
    "the command's pages run past the end of its block",
  ]
  expect HurryError.all.map(e => "{e}") == [
    "the tag isn't less than the queue's depth",
    "the tag has no command",
    "the tag's command is already in flight",
  ]
  refusals: List<RemapError> = [
    :no_such_block,
    :already_retired,
    :reserved_spare(2),
    :free_spare,
    :already_remapping,
    :no_spare,
  ]
  expect refusals.map(e => "{e}") == [
    "the array has no such block",
    "the block is already retired",
    "the block is the spare that's reserved for block 2",
    "the block is a free spare",
    "the block is already being remapped",
    "there are no free spares left",
  ]
  expect NotInFlight { tag: 3 }.text() == "no command with the tag 3 is in flight"
  not_retired: List<RetireError> = [
    :no_such_block,
    :already_retired,
    :reserved_spare(2),
    :holds_data,
  ]
  expect not_retired.map(e => "{e}") == [
    "the array has no such block",
    "the block is already retired",
    "the block is the spare that's reserved for block 2",
    "the block holds data",
  ]
  expect FirstBootError.no_such_block(104).text() == "the array has no block 104"
  expect FirstBootError.too_few_spares(1).text() == "the array is short of good spares by 1"
  expect NoSoundImage { reasons: Unsound.all }.text()
    == "no image is sound: [blank, for another geometry, damaged]"
  expect SaveError.not_lasting.text() == "the controller keeps its table only in memory"
  expect SaveError.buffer_too_short(72).text() == "the buffer is shorter than the image's 72 bytes"
}
