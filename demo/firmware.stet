import remapper { Command, Controller, Geometry, Loaded, PhysicalBlock, Remap }

const geometry = Geometry { blocks: 100, spares: 4, pages_per_block: 64 }
const erased: List<u8> = List.filled(remapper.image_size(geometry), u8(0xff))

// Two slots outside the array. A store or an erase returns only once it has succeeded, so none is
// under way during a load.
port Slots {
  read(slot: Size) -> List<u8>
  store(slot: Size, bytes: [u8])
  erase(slot: Size)
}

type Firmware {
  // The next image goes in this slot, and the other one is kept until that's confirmed.
  spare_slot: Size = 0,
  // Real firmware keeps this count where a restart doesn't reset it.
  starts: u32 = 0,
}

fn Firmware.new_number(edit self) -> u32 {
  @starts += 1
  @starts
}

fn Firmware.save_if_due(edit self, edit controller: Controller) {
  if not controller.is_save_due() { return }
  var buffer = copy erased
  receipt = controller.save(edit buffer) catch e { panic("{e}") }
  Slots.store(@spare_slot, buffer)
  controller.confirm(receipt)
  @spare_slot = 1 - @spare_slot
}

// This gives up whatever the array holds, so call it only when you're told to format.
fn Firmware.format(edit self, bad_blocks: [PhysicalBlock]) -> Controller {
  // An image that's left over could outrank the new ones.
  for slot in 0..2 { Slots.erase(slot) }
  var controller =
    Controller.first_boot(geometry, queue_depth: 8, number: @new_number(), bad_blocks)
  @save_if_due(edit controller)
  controller
}

fn Firmware.load(edit self, images: [List<u8>; 2]) -> Loaded {
  Controller.load(geometry, queue_depth: 8, number: @new_number(), [images[0], images[1]])
}

// Fails if no image is sound, even if both slots are blank, since a chip that isn't answering reads
// that way too.
fn Firmware.restart(edit self) -> Controller {
  var images = [Slots.read(0), Slots.read(1)]
  var loaded = @load(images)
  if loaded.reasons.find_where(reason => reason is not none) is some(unsound) {
    // That may be the newest image, misread. So give up this load, and read the slot again.
    for remap in take loaded.remaps { loaded.controller.cancel(take remap) }
    images[unsound] = Slots.read(unsound)
    loaded = @load(images)
  }

  // If a slot is still unsound, this stores over it.
  @spare_slot = 1 - loaded.taken
  var controller = take loaded.controller
  @save_if_due(edit controller)
  for remap in take loaded.remaps { finish(edit controller, take remap) }
  @save_if_due(edit controller)
  controller
}

fn finish(edit controller: Controller, take remap: Remap) {
  :go_ahead(go_ahead) = controller.start_copy(take remap) else panic("nothing is in flight here")

  // Erase go_ahead.to() and copy to it here. A copy from before a restart doesn't count.
  controller.commit(take go_ahead)
}

// Stands in for the chip that has the slots.
type Chip { slots: List<List<u8>> = [erased, erased] }

Chip is Slots {
  fn read(self, slot: Size) -> List<u8> { @slots[slot] }
  fn store(edit self, slot: Size, bytes: [u8]) { @slots[slot] = copy bytes }
  fn erase(edit self, slot: Size) { @slots[slot] = erased }
}

default Slots = Chip {}

fn main() {
  var firmware = Firmware {}
  var controller = firmware.format(bad_blocks: [7])

  controller.submit(0, Command { operation: :write, block: 2, first_page: 0, page_count: 16 })
  remap = controller.begin_remap(2)
  finish(edit controller, take remap)
  Console.print("held: {controller.dispatch() is none}")  // held: true
  firmware.save_if_due(edit controller)
  if controller.dispatch() is some(transfer) {
    Console.print("writing block {transfer.address}")  // writing block 101
    controller.complete(transfer.tag)
  }

  // The power is cut.
  controller = firmware.restart()
  if controller.lookup(2) is some(place) {
    Console.print("block 2 is at {place}")  // block 2 is at 101
  }
}
