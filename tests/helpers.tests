// What several files of tests share. Many of these panic where the package would fail, since a
// failure can't be passed up while a test has a remap open.

import remapper {
  Command, Controller, Geometry, GoAhead, Loaded, LogicalBlock, Operation, PhysicalBlock, Receipt,
  Remap, Tag, Unsound,
}
import runtime
import sim
import tasks

// Blocks 0 to 99 hold data, and the spares start at 100.
pub const usual_geometry = Geometry { blocks: 100, spares: 4, pages_per_block: 64 }

// Starts

// README.md requires a new number for every start. A file that uses the starts below provides this
// with a Counter.
pub port Numbers {
  next() -> u32
}

pub data Counter { starts: u32 = 0 }

pub Counter is Numbers {
  fn next(edit self) -> u32 {
    @starts += 1
    @starts
  }
}

pub fn new_number() -> u32 { Numbers.next() }

// Its table is only in memory.
pub fn new_controller(spares: u32 = usual_geometry.spares) -> Controller {
  Controller.new(Geometry { ..usual_geometry, spares }, queue_depth: 8, new_number())
}

pub fn first_boot(bad_blocks: [PhysicalBlock]) -> Controller {
  Controller.first_boot(usual_geometry, queue_depth: 8, new_number(), bad_blocks)
}

// A first boot with no bad blocks, whose first image is confirmed.
pub fn running_controller() -> Controller {
  var controller = first_boot([])
  save_and_confirm(edit controller)
  controller
}

pub fn load(images: [[u8]]) -> Loaded {
  Controller.load(usual_geometry, queue_depth: 8, new_number(), images)
}

// Loads a table that has no open remap.
pub fn restart(images: [[u8]]) -> Restart { expect_no_remaps(load(images)) }

// A Loaded that has no remaps, and so can be dropped.
pub data Restart { controller: Controller, taken: Size, reasons: List<Unsound?> }

pub fn expect_no_remaps(take loaded: Loaded) -> Restart {
  Loaded { controller, taken, reasons, remaps } = take loaded
  for _ in take remaps { panic("no remap should be open") }
  Restart { controller, taken, reasons }
}

// Commands

pub fn write_to(block: LogicalBlock, first_page: u32 = 0, page_count: u32 = 1) -> Command {
  Command { operation: :write, block, first_page, page_count }
}

// Submits a command for a block's first 16 pages.
pub fn submit(edit controller: Controller, tag: Tag, operation: Operation, block: LogicalBlock) {
  command = Command { operation, block, first_page: 0, page_count: 16 }
  controller.submit(tag, command) catch e { panic("{e}") }
}

// Starts every command that can start, and returns each one's tag and address.
pub fn dispatch_all(edit controller: Controller) -> List<(Tag, PhysicalBlock)> {
  var started = List<(Tag, PhysicalBlock)>()
  while controller.dispatch() is some(transfer) { started.push((transfer.tag, transfer.address)) }
  started
}

// Remaps

pub fn begin(edit controller: Controller, failed: PhysicalBlock) -> Remap {
  controller.begin_remap(failed) catch e { panic("{e}") }
}

pub fn go_ahead_for(controller: Controller, take remap: Remap) -> GoAhead {
  :go_ahead(go_ahead) = controller.start_copy(take remap) else panic("it has no go-ahead")
  take go_ahead
}

pub fn commit(edit controller: Controller, take remap: Remap) {
  go_ahead = go_ahead_for(controller, take remap)
  controller.commit(take go_ahead)
}

// Begins a remap and commits it, and fails if it's refused. Pass `to` to expect a certain spare.
pub fn replace_block(
  edit controller: Controller,
  failed: PhysicalBlock,
  to: PhysicalBlock? = none,
) {
  remap = controller.begin_remap(failed)
  expect to is none or to == remap.spare
  commit(edit controller, take remap)
}

// A remap that's under way, before or after its go-ahead.
pub unique type OpenRemap = waiting(Remap) | copying(GoAhead)

pub fn OpenRemap.into_remap(take self) -> Remap {
  match take self {
    :waiting(remap) => take remap
    :copying(go_ahead) => go_ahead.into_remap()
  }
}

// Marks each retired block as bad, as soon as README.md allows. The flash is by physical block.
pub fn erase_retired_blocks(controller: Controller, edit flash: [Int]) {
  if controller.is_save_due() { return }
  for block in 0..flash.size {
    if controller.state(PhysicalBlock(u32(block))) == :retired { flash[block] = -1 }
  }
}

// Images

pub data Image { bytes: List<u8>, receipt: Receipt }

pub fn save(edit controller: Controller) -> Image {
  var bytes = List.filled(remapper.image_size(controller.geometry), u8(0xff))
  receipt = controller.save(edit bytes) catch e { panic("{e}") }
  Image { bytes, receipt }
}

pub fn save_and_confirm(edit controller: Controller) {
  image = save(edit controller)
  controller.confirm(image.receipt)
}

// Returns a first boot's confirmed image, and one that's saved after block 2 has moved to 100.
pub fn images_around_a_move() -> (List<u8>, List<u8>) {
  var controller = first_boot([])
  a = save(edit controller)
  controller.confirm(a.receipt)
  replace_block(edit controller, 2, to: 100)
  (a.bytes, save(edit controller).bytes)
}

pub fn with_bit_flipped(take bytes: List<u8>, bit: Size) -> List<u8> {
  bytes[bit / 8] ^= u8(1) << (bit % 8)
  bytes
}

// Panics

// Returns the kind of panic that a mistake causes, or none if it gets through.
pub fn panic_kind(mistake: concurrent fn()) -> Text? {
  sim.allow_panics(1)
  tasks.isolated(mistake) catch _ { return (try runtime.last_stop()).kind }
  none
}
