// Takes a lasting controller through its saves and restarts, as a caller would.

import codec
import remapper { Controller, Geometry, Loaded, LogicalBlock, NoSoundImage, PhysicalBlock, Remap }
import ./helpers {
  Restart, begin, commit, dispatch_all, erase_retired_blocks, expect_no_remaps, first_boot,
  go_ahead_for, load, new_controller, new_number, replace_block, restart, running_controller, save,
  save_and_confirm, submit, usual_geometry,
}

with helpers.Numbers = helpers.Counter {}

// Expects no go-ahead, though the block has drained.
fn still_waiting(controller: Controller, take remap: Remap) -> Remap {
  expect controller.is_drained(remap)
  :waiting(unfinished) = controller.start_copy(take remap) else panic("it has a go-ahead")
  take unfinished
}

// Returns the address that a read is sent to.
fn read_after_restart(images: [[u8]], block: LogicalBlock) -> PhysicalBlock? {
  var controller = restart(images).controller
  save_and_confirm(edit controller)
  submit(edit controller, 0, :read, block)
  controller.dispatch()?.address
}

// Returns a first boot's confirmed image, and one that's saved after block 2 has moved to 100.
fn images_around_a_move() -> (List<u8>, List<u8>) {
  var controller = first_boot([])
  a = save(edit controller)
  controller.confirm(a.receipt)
  replace_block(edit controller, 2, to: 100)
  (a.bytes, save(edit controller).bytes)
}

fn with_bit_flipped(take bytes: List<u8>, bit: Size) -> List<u8> {
  bytes[bit / 8] ^= u8(1) << (bit % 8)
  bytes
}

test "a first boot retires the listed spares, and gives the other listed blocks the rest" {
  controller = first_boot([7, 100, 3, 7])
  expect controller.lookup(3) == 101 and controller.lookup(7) == 102 and controller.lookup(5) == 5
  expect controller.free_spares() == 1
  expect controller.state(each(PhysicalBlock(3), 7, 100)) == :retired
}

test "a first boot is refused for a block outside the array, or else for too few spares" {
  expect first_boot([1, 2, 3, 4, 100]) fails :too_few_spares(1)
  expect first_boot([1, 2, 2, 100, 101, 102, 103, 103]) fails :too_few_spares(2)
  expect first_boot([200, 1, 2, 3, 4, 5, 104]) fails :no_such_block(104)
  expect first_boot([103, 0, 99, 0, 101, 103]).lookup(99) == 102
}

test "after a first boot, no command starts until an image is confirmed" {
  var controller = if each(true, false) { first_boot([7, 100, 3, 7]) } else { first_boot([]) }
  submit(edit controller, 0, :read, 5)
  expect controller.is_save_due() and controller.dispatch() is none
  image = save(edit controller)
  expect controller.is_save_due() and controller.dispatch() is none
  controller.confirm(image.receipt)
  expect not controller.is_save_due() and dispatch_all(edit controller) == [(0, 5)]
}

test "a moved block's commands wait for a confirmed image, while other blocks carry on" {
  var controller = running_controller()
  submit(edit controller, 0, :write, 2)
  submit(edit controller, 1, :read, 5)
  submit(edit controller, 2, :read, 2)
  replace_block(edit controller, 2, to: 100)
  expect controller.redirected() == [0, 2]
  expect dispatch_all(edit controller) == [(1, 5)]

  image = save(edit controller)
  expect controller.dispatch() is none and controller.is_save_due()
  controller.confirm(image.receipt)
  expect not controller.is_save_due()
  expect dispatch_all(edit controller) == [(0, 100), (2, 100)]
}

test "a receipt releases only the moves in its image, and a late one undoes nothing" {
  var controller = running_controller()
  replace_block(edit controller, 2, to: 100)
  a = save(edit controller)
  b = save(edit controller)
  replace_block(edit controller, 3, to: 101)
  controller.confirm(a.receipt)
  submit(edit controller, 0, :write, 2)
  submit(edit controller, 1, :write, 3)
  expect dispatch_all(edit controller) == [(0, 100)] and controller.is_save_due()

  save_and_confirm(edit controller)
  expect dispatch_all(edit controller) == [(1, 101)]
  controller.confirm(b.receipt)
  submit(edit controller, 2, :write, 3)
  expect not controller.is_save_due() and dispatch_all(edit controller) == [(2, 101)]
}

test "a block that's moved twice waits for its latest move, even through a cancel" {
  var controller = running_controller()
  submit(edit controller, 0, :write, 2)
  replace_block(edit controller, 2, to: 100)
  a = save(edit controller)
  canceled = begin(edit controller, 100)
  controller.cancel(take canceled)
  expect controller.dispatch() is none

  replace_block(edit controller, 100, to: 101)
  controller.confirm(a.receipt)
  expect controller.dispatch() is none
  b = save(edit controller)
  controller.confirm(b.receipt)
  expect dispatch_all(edit controller) == [(0, 101)]

  older = restart([a.bytes]).controller
  expect older.lookup(2) == 100 and older.state(101) == :free
  expect restart([a.bytes, b.bytes]).taken == 1 and restart([b.bytes, a.bytes]).taken == 0
}

test "confirming doesn't release a block with an open remap" {
  var controller = running_controller()
  submit(edit controller, 0, :write, 2)
  replace_block(edit controller, 2, to: 100)
  remap = begin(edit controller, 100)
  save_and_confirm(edit controller)
  expect not controller.is_save_due() and controller.dispatch() is none

  // The cancel makes a save due, but it moves nothing, so the write needn't wait.
  controller.cancel(take remap)
  expect controller.is_save_due() and dispatch_all(edit controller) == [(0, 100)]
}

test "a buffer that's one byte too short is refused, and left as it was" {
  large = Geometry { blocks: 16_777_216, spares: 1000, pages_per_block: 64 }
  size = remapper.image_size(large)
  expect size <= 8064
  var controller = Controller.first_boot(large, queue_depth: 8, new_number(), bad_blocks: [])
  var buffer = List.filled(size - 1, u8(0xaa))
  expect controller.save(edit buffer) fails :buffer_too_short(8040)
  expect buffer == List.filled(size - 1, u8(0xaa))

  buffer.extend([0xaa, 0xaa])
  _ = controller.save(edit buffer)
  expect buffer[size - 1] == 0 and buffer[size] == 0xaa
}

test "a refusal to retire a spare says why, on any controller" {
  var controller = if each(true, false) { running_controller() } else { new_controller() }

  remap = begin(edit controller, 2)
  expect remap.spare == 100
  expect controller.retire_spare(101) succeeds
  expect controller.retire_spare(101) fails :already_retired
  expect controller.retire_spare(100) fails :reserved_spare(2)
  expect controller.retire_spare(2) fails :holds_data
  expect controller.retire_spare(5) fails :holds_data
  expect controller.retire_spare(104) fails :no_such_block
  controller.cancel(take remap)
}

test "a controller that's only in memory waits for no image, and can't be saved" {
  var controller = new_controller()
  submit(edit controller, 0, :write, 2)
  replace_block(edit controller, 2, to: 100)
  expect dispatch_all(edit controller) == [(0, 100)] and not controller.is_save_due()
  var buffer = List.filled(4096, u8(0xaa))
  expect controller.save(edit buffer) fails :not_lasting
  expect buffer == List.filled(4096, u8(0xaa))
}

test "a load of a first boot's image has its bad blocks, and makes a save due" {
  var first = first_boot([7, 100, 3, 7])
  image = save(edit first)
  var controller = restart([image.bytes]).controller
  for block in LogicalBlock(0)..100 { expect controller.lookup(block) == first.lookup(block) }
  expect controller.is_save_due()
  save_and_confirm(edit controller)
  expect not controller.is_save_due()
  expect replace_block(
    edit controller,
    each(PhysicalBlock(3), 7, 100),
    to: 103,
  ) fails :already_retired
  submit(edit controller, 0, :read, 3)
  expect dispatch_all(edit controller) == [(0, 101)]
}

test "remaps that were open are handed back, and end like any other" {
  var before = running_controller()
  ninth = begin(edit before, 9)
  go_ahead = go_ahead_for(before, take ninth)
  other = begin(edit before, 2)
  a = save(edit before)
  before.cancel(go_ahead.into_remap())
  before.cancel(take other)

  Loaded { controller: loaded, remaps: open, .. } =
    Controller.load(usual_geometry, 16, new_number(), [a.bytes])
  var controller = loaded, remaps = take open
  expect remaps.map(remap => (remap.failed, remap.spare)) == [(2, 101), (9, 100)]
  expect controller.lookup(2) == 2 and controller.lookup(9) == 9 and controller.free_spares() == 2
  submit(edit controller, 14, :write, 2)
  submit(edit controller, 15, :write, 9)
  save_and_confirm(edit controller)
  expect controller.dispatch() is none

  for remap in take remaps {
    if remap.failed == 2 {
      commit(edit controller, take remap)
    } else {
      controller.cancel(take remap)
    }
  }

  expect dispatch_all(edit controller) == [(15, 9)]
  b = save(edit controller)
  for (after, at) in [(restart([a.bytes, b.bytes]), 1), (restart([b.bytes, a.bytes]), 0)] {
    expect after.taken == at
    expect after.controller.lookup(2) == 101 and after.controller.state(100) == :free
  }

  expect restart([b.bytes, b.bytes]).taken == 0
}

test "a load takes the older image if the newer is cut short, or has any bit flipped" {
  var controller = running_controller()
  replace_block(edit controller, 2, to: 100)
  a = save(edit controller).bytes
  replace_block(edit controller, 3, to: 101)
  b = save(edit controller).bytes

  var spoiled = List.filled_by(b.size, end => copy b[..end])
  for bit in 0..8 * b.size { spoiled.push(with_bit_flipped(b, bit)) }

  for bytes in spoiled {
    after = restart([bytes, a])
    expect after.taken == 1
      and after.controller.lookup(2) == 100
      and after.controller.lookup(3) == 3
  }

  padded = b + List.filled(4096 - b.size, u8(0xff))
  after = restart([padded, a])
  expect after.taken == 0 and after.controller.lookup(3) == 101
}

test "a load gives each unsound image's reason, and is refused if none is sound" {
  var other = Controller.first_boot(
    Geometry { ..usual_geometry, blocks: 101 },
    8,
    new_number(),
    bad_blocks: [],
  )
  foreign = save(edit other).bytes
  erased = List.filled(4096, u8(0xff))
  zeros = List.filled(4096, u8(0))
  expect restart([erased, zeros, [], foreign]) fails NoSoundImage {
    reasons: [:blank, :damaged, :damaged, :other_geometry],
  }

  expect restart([]) fails NoSoundImage { reasons: [] }
  (a, b) = images_around_a_move()
  expect restart([erased, b, zeros, [], a, foreign]).reasons
    == [:blank, none, :damaged, :damaged, none, :other_geometry]
}

test "images are equals if neither a change nor a restart came between them" {
  var first = running_controller()
  replace_block(edit first, 2, to: 100)
  a = save(edit first).bytes
  b = save(edit first).bytes
  var second = restart([a]).controller
  c = save(edit second).bytes
  expect restart([a, b]).taken == 0 and restart([b, a]).taken == 0
  expect restart([a, b, c]).taken == 2 and restart([c, b, a]).taken == 0
}

test "an image from after a restart is newer than one that the load wasn't shown" {
  var first = running_controller()
  a = save(edit first).bytes
  for spare in PhysicalBlock(101)..104 {
    first.retire_spare(spare)
    _ = save(edit first)
  }

  missed = save(edit first).bytes
  var second = restart([a]).controller
  if each(false, true) {
    save_and_confirm(edit second)
    replace_block(edit second, 2, to: 100)
  }

  b = save(edit second).bytes
  expect restart([missed, a, b]).taken == 2
}

test "a receipt from before a restart releases nothing" {
  var first = running_controller()
  a = save(edit first)
  replace_block(edit first, 3, to: 100)
  lost = save(edit first)

  // README.md forbids reusing the number, but with a new one the receipt would panic.
  loaded = Controller.load(usual_geometry, queue_depth: 8, number: first.number, [a.bytes])
  var second = expect_no_remaps(take loaded).controller
  save_and_confirm(edit second)
  submit(edit second, 0, :write, 2)
  replace_block(edit second, 2, to: 100)
  _ = save(edit second)
  second.confirm(lost.receipt)
  expect second.is_save_due() and second.dispatch() is none
}

test "a write survives an unconfirmed image that's misread at one boot, and sound at the next" {
  (a, b) = images_around_a_move()
  Restart { controller, taken, reasons } = restart([a, with_bit_flipped(b, 0)])
  var second = controller
  expect taken == 0 and reasons == [none, :damaged] and second.is_save_due()
  submit(edit second, 0, :write, 2)
  expect second.dispatch() is none
  second.hurry(0)
  expect second.dispatch() is none
  c = save(edit second)
  expect second.dispatch() is none
  second.confirm(c.receipt)
  expect not second.is_save_due() and dispatch_all(edit second) == [(0, 2)]
  second.complete(0)

  third = restart([each(a, b), c.bytes])
  expect third.taken == 1 and third.controller.lookup(2) == 2
}

test "after a load, no command starts until a new image is confirmed" {
  (a, b) = images_around_a_move()
  after = restart([a, a, b, List.filled(a.size, u8(0xff))])
  expect after.taken == 2 and after.reasons == [none, none, none, :blank]
  var controller = take after.controller
  submit(edit controller, 0, :read, 2)
  submit(edit controller, 1, :read, 5)
  expect controller.is_save_due() and controller.dispatch() is none
  image = save(edit controller)
  expect controller.dispatch() is none
  controller.confirm(image.receipt)
  expect dispatch_all(edit controller) == [(0, 100), (1, 5)]
}

test "after a load, an open remap gets no go-ahead until a new image is confirmed" {
  var before = running_controller()
  open = begin(edit before, 2)
  a = save(edit before)
  before.cancel(take open)

  Loaded { controller: loaded, remaps, .. } = load([a.bytes])
  var controller = loaded
  expect remaps.size == 1
  for remap in take remaps {
    unsaved = still_waiting(controller, take remap)
    image = save(edit controller)
    unconfirmed = still_waiting(controller, take unsaved)
    controller.confirm(image.receipt)
    go_ahead = go_ahead_for(controller, take unconfirmed)
    expect go_ahead.from() == 2 and go_ahead.to() == 100
    controller.commit(take go_ahead)
  }

  submit(edit controller, 0, :write, 2)
  expect controller.dispatch() is none
  save_and_confirm(edit controller)
  expect dispatch_all(edit controller) == [(0, 100)]
}

test "before any image is confirmed, a remap can begin and be canceled, but gets no go-ahead" {
  (a, _) = images_around_a_move()
  var controller = if each(true, false) { first_boot([]) } else { restart([a]).controller }
  remap = begin(edit controller, 2)
  expect remap.spare == 100
  unfinished = still_waiting(controller, take remap)
  controller.cancel(take unfinished)
  expect controller.free_spares() == 4

  var in_memory = new_controller()
  replace_block(edit in_memory, 2, to: 100)
}

// When these were saved, a load's images kept the loaded one's boot number until the table changed.
test "images from an earlier version of the package load, with the same tables" {
  header = "524d5031 64000000 04000000 40000000"
  images = [
    "0000000000000000 0100000000000000 8e376ae8 d1007b8c 03000000 00000000 02000000 07000000"
      + "00000000 00000000 00000000 00000000",
    "0100000000000000 0200000000000000 728cf183 88baecd3 03000000 00000000 02000000 07000000"
      + "02000000 02000000 00000000 00000000",
  ].map(rest => codec.from_hex((header + rest).replace(" ", "")) else panic("not hex"))

  older = restart([images[0], images[0]]).controller
  expect older.lookup(7) == 101 and older.lookup(2) == 2 and older.free_spares() == 2
  var newer = restart([images[0], images[1]]).controller
  expect newer.lookup(7) == 101 and newer.lookup(2) == 102 and newer.free_spares() == 1
  expect older.state(100) == :retired and newer.state(100) == :retired
  expect restart([images[1], save(edit newer).bytes]).taken == 1
}

test "a write is found after a power cut, though firmware erases the blocks that it retires" {
  written = 7
  var controller = first_boot([]), flash = List.filled(104, 0)
  a = save(edit controller)
  controller.confirm(a.receipt)
  submit(edit controller, 0, :write, 2)
  expect dispatch_all(edit controller) == [(0, 2)]
  flash[2] = written
  controller.complete(0)

  flash[100] = flash[2]
  replace_block(edit controller, 2, to: 100)
  erase_retired_blocks(controller, edit flash)
  b = save(edit controller)
  erase_retired_blocks(controller, edit flash)
  expect read_after_restart([a.bytes], block: 2) == 2 and flash[2] == written

  controller.confirm(b.receipt)
  erase_retired_blocks(controller, edit flash)
  expect read_after_restart([a.bytes, b.bytes], block: 2) == 100
  expect flash[100] == written and flash[2] != written
}
