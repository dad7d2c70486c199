// Takes README.md's second example through its starts. test/readme.sh checks that this is that one.

import remapper { NoSoundImage, PhysicalBlock }

with Slots = Chip {}

fn Firmware.move(edit self, edit controller: Controller, failed: PhysicalBlock) {
  remap = controller.begin_remap(failed)
  finish(edit controller, take remap)
  @save_if_due(edit controller)
}

test "a restart finishes a remap that was open, and saves it" {
  var firmware = Firmware {}
  var before = firmware.boot()
  remap = before.begin_remap(2)
  firmware.save_if_due(edit before)
  before.cancel(take remap)

  after = firmware.boot()
  expect after.lookup(2) == 101 and not after.is_save_due()
}

test "a restart that reads both slots as blank fails, and the next one has the table" {
  var firmware = Firmware {}
  var controller = firmware.boot()
  firmware.move(edit controller, 2)
  stores = Slots.store.calls.size

  for _ in 0..2 { Slots.read.answer_next(erased) }
  expect firmware.boot() fails NoSoundImage { reasons: [:blank, :blank] }
  expect Slots.store.calls.size == stores
  expect firmware.boot().lookup(2) == 101
}
