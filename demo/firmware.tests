// Takes README.md's second example through its starts. test/readme.sh checks that this is that one.

with Slots = Chip {}

test "a restart finishes a remap that was open, and saves it" {
  var firmware = Firmware {}
  var before = firmware.boot()
  remap = before.begin_remap(2)
  firmware.save_if_due(edit before)
  before.cancel(take remap)

  after = firmware.boot()
  expect after.lookup(2) == 101 and not after.is_save_due()
}
