// Which image a load takes, and what it brings back.

import codec
import crc
import remapper { Controller, Geometry, Loaded, LogicalBlock, NoSoundImage, PhysicalBlock }
import ./helpers {
  begin, commit, dispatch_all, first_boot, go_ahead_for, images_around_a_move, load, new_number,
  replace_block, restart, running_controller, save, save_and_confirm, submit, usual_geometry,
  with_bit_flipped,
}

with helpers.Numbers = helpers.Counter {}

test "a load of a first boot's image has its bad blocks, and makes a save due" {
  var first = first_boot([7, 100, 3, 7])
  image = save(edit first)
  var controller = restart([image.bytes]).controller
  for block in LogicalBlock(0)..100 { expect controller.lookup(block) == first.lookup(block) }
  expect controller.is_save_due()
  save_and_confirm(edit controller)
  expect not controller.is_save_due()
  expect replace_block(
    edit controller,
    each(PhysicalBlock(3), 7, 100),
    to: 103,
  ) fails :already_retired
  submit(edit controller, 0, :read, 3)
  expect dispatch_all(edit controller) == [(0, 101)]
}

test "a load has a spare as retired only if its image does" {
  var before = first_boot([])
  a = save(edit before)
  before.confirm(a.receipt)
  before.retire_spare(100)
  b = save(edit before)

  var older = restart([a.bytes]).controller, newer = restart([a.bytes, b.bytes]).controller
  expect older.state(100) == :free and newer.state(100) == :retired
  first = begin(edit older, 2)
  second = begin(edit newer, 2)
  expect first.spare == 100 and second.spare == 101
  older.cancel(take first)
  newer.cancel(take second)
}

test "remaps that were open are handed back, and end like any other" {
  var before = running_controller()
  ninth = begin(edit before, 9)
  go_ahead = go_ahead_for(before, take ninth)
  other = begin(edit before, 2)
  a = save(edit before)
  before.cancel(go_ahead.into_remap())
  before.cancel(take other)

  Loaded { controller: loaded, remaps: open, .. } =
    Controller.load(usual_geometry, 16, new_number(), [a.bytes])
  var controller = loaded, remaps = take open
  expect remaps.map(remap => (remap.failed, remap.spare)) == [(2, 101), (9, 100)]
  expect controller.lookup(2) == 2 and controller.lookup(9) == 9 and controller.free_spares() == 2
  submit(edit controller, 14, :write, 2)
  submit(edit controller, 15, :write, 9)
  save_and_confirm(edit controller)
  expect controller.dispatch() is none

  for remap in take remaps {
    if remap.failed == 2 {
      commit(edit controller, take remap)
    } else {
      controller.cancel(take remap)
    }
  }

  expect dispatch_all(edit controller) == [(15, 9)]
  b = save(edit controller)
  for (after, at) in [(restart([a.bytes, b.bytes]), 1), (restart([b.bytes, a.bytes]), 0)] {
    expect after.taken == at
    expect after.controller.lookup(2) == 101 and after.controller.state(100) == :free
  }

  expect restart([b.bytes, b.bytes]).taken == 0
}

test "open remaps are handed back by their failed physical blocks, and are drained" {
  var before = running_controller()
  replace_block(edit before, 2, to: 100)
  first = begin(edit before, 100)
  second = begin(edit before, 50)
  image = save(edit before)
  before.cancel(take first)
  before.cancel(take second)

  Loaded { controller: loaded, remaps, .. } = load([image.bytes])
  var controller = loaded
  expect remaps.map(remap => (remap.failed, remap.spare)) == [(50, 102), (100, 101)]
  expect controller.lookup(2) == 100 and controller.waiting_remaps() == []
  expect remaps.all(remap => controller.is_drained(remap))
  for remap in take remaps { controller.cancel(take remap) }
}

// When these were saved, a load's images kept the loaded one's boot number until the table changed.
test "images from an earlier version of the package load, with the same tables" {
  header = "524d5031 64000000 04000000 40000000"
  images = [
    "0000000000000000 0100000000000000 8e376ae8 d1007b8c 03000000 00000000 02000000 07000000"
      + "00000000 00000000 00000000 00000000",
    "0100000000000000 0200000000000000 728cf183 88baecd3 03000000 00000000 02000000 07000000"
      + "02000000 02000000 00000000 00000000",
  ].map(rest => codec.from_hex((header + rest).replace(" ", "")) else panic("not hex"))

  older = restart([images[0], images[0]]).controller
  expect older.lookup(7) == 101 and older.lookup(2) == 2 and older.free_spares() == 2
  var newer = restart([images[0], images[1]]).controller
  expect newer.lookup(7) == 101 and newer.lookup(2) == 102 and newer.free_spares() == 1
  expect older.state(100) == :retired and newer.state(100) == :retired
  expect restart([images[1], save(edit newer).bytes]).taken == 1
}

test "images are equals if neither a change nor a restart came between them" {
  var first = running_controller()
  replace_block(edit first, 2, to: 100)
  a = save(edit first).bytes
  b = save(edit first).bytes
  var second = restart([a]).controller
  c = save(edit second).bytes
  expect restart([a, b]).taken == 0 and restart([b, a]).taken == 0
  expect restart([a, b, c]).taken == 2 and restart([c, b, a]).taken == 0
}

test "an image from after a restart is newer than one that the load wasn't shown" {
  var first = running_controller()
  a = save(edit first).bytes
  for spare in PhysicalBlock(101)..104 {
    first.retire_spare(spare)
    _ = save(edit first)
  }

  missed = save(edit first).bytes
  var second = restart([a]).controller
  if each(false, true) {
    save_and_confirm(edit second)
    replace_block(edit second, 2, to: 100)
  }

  b = save(edit second).bytes
  expect restart([missed, a, b]).taken == 2
}

// The offsets are from README.md's layout.
test "the boot after the last number is 0, and its images are newer" {
  (_, moved) = images_around_a_move()
  var last = copy moved
  last.store_le64(16, u64.max_value())
  last.store_le64(24, u64.max_value())
  last.store_le32(36, crc.crc32(0, last[..36]))

  var controller = restart([last]).controller
  next = save(edit controller).bytes
  expect next.le64(16) == 0
  for (after, at) in [(restart([last, next]), 1), (restart([next, last]), 0)] {
    expect after.taken == at and after.controller.lookup(2) == 100
  }
}

test "a load takes the older image if the newer is cut short, or has any bit flipped" {
  var controller = running_controller()
  replace_block(edit controller, 2, to: 100)
  a = save(edit controller).bytes
  replace_block(edit controller, 3, to: 101)
  b = save(edit controller).bytes

  var spoiled = List.filled_by(b.size, end => copy b[..end])
  for bit in 0..8 * b.size { spoiled.push(with_bit_flipped(b, bit)) }

  for bytes in spoiled {
    after = restart([bytes, a])
    expect after.taken == 1
      and after.controller.lookup(2) == 100
      and after.controller.lookup(3) == 3
  }

  padded = b + List.filled(4096 - b.size, u8(0xff))
  after = restart([padded, a])
  expect after.taken == 0 and after.controller.lookup(3) == 101
}

test "a load gives each unsound image's reason, and is refused if none is sound" {
  var other = Controller.first_boot(
    Geometry { ..usual_geometry, blocks: 101 },
    8,
    new_number(),
    bad_blocks: [],
  )
  foreign = save(edit other).bytes
  erased = List.filled(4096, u8(0xff))
  zeros = List.filled(4096, u8(0))
  expect restart([erased, zeros, [], foreign]) fails NoSoundImage {
    reasons: [:blank, :damaged, :damaged, :other_geometry],
  }

  expect restart([]) fails NoSoundImage { reasons: [] }
  (a, b) = images_around_a_move()
  expect restart([erased, b, zeros, [], a, foreign]).reasons
    == [:blank, none, :damaged, :damaged, none, :other_geometry]
}
