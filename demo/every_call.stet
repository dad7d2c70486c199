// Makes every public call. slow/install.sh builds this in a project that grants the package
// nothing.

import remapper { Command, Controller, Geometry, Loaded, Remap }

const geometry = Geometry { blocks: 100, spares: 4, pages_per_block: 64 }

// Firmware would store the image before it confirmed it.
fn confirmed_image(edit controller: Controller) -> List<u8> {
  var bytes = List.filled(remapper.image_size(geometry), u8(0))
  receipt = controller.save(edit bytes)
  controller.confirm(receipt)
  bytes
}

fn go_ahead_for(controller: Controller, take remap: Remap) -> remapper.GoAhead {
  Console.print("begun: {controller.has_begun(remap)}, drained: {controller.is_drained(remap)}")
  :go_ahead(go_ahead) = controller.start_copy(take remap) else panic("nothing is in flight")
  Console.print("go-ahead from {go_ahead.from()} to {go_ahead.to()}")
  take go_ahead
}

fn remap_in_memory() {
  var controller = Controller.new(geometry, queue_depth: 8, number: 0)
  controller.submit(0, Command { operation: :read, block: 7, first_page: 0, page_count: 16 })
  controller.submit(1, Command { operation: :write, block: 2, first_page: 0, page_count: 16 })
  controller.submit(2, Command { operation: :read, block: 2, first_page: 0, page_count: 16 })
  controller.hurry(1)
  _ = controller.dispatch()
  Console.print("tag 1 of {controller.queue_depth()} is {controller.stage(1)}")

  remap = controller.begin_remap(2)
  for wait in controller.waiting_remaps() {
    Console.print("block {wait.failed} waits for tag {wait.tag}")
    controller.complete(wait.tag) catch e { panic("{e}") }
  }

  go_ahead = go_ahead_for(controller, take remap)
  controller.commit(take go_ahead)
  for tag in controller.redirected() {
    transfer = controller.transfer(tag) else panic("a redirected command is still queued")
    Console.print("tag {tag} goes to {transfer.address}")
  }
}

fn save_and_load() {
  var first = Controller.first_boot(geometry, queue_depth: 8, number: 1, bad_blocks: [7])
  _ = confirmed_image(edit first)
  remap = first.begin_remap(2)
  go_ahead = go_ahead_for(first, take remap)
  first.cancel(go_ahead.into_remap())
  first.retire_spare(101)
  Console.print("save due: {first.is_save_due()}")
  image = confirmed_image(edit first)

  Loaded { controller, remaps, .. } = Controller.load(geometry, queue_depth: 8, number: 2, [image])
  for _ in take remaps { panic("no remap was open") }
  if controller.lookup(7) is some(place) { Console.print("block 7 is at {place}") }
  if controller.state(101) is some(state) { Console.print("block 101 is {state}") }
  Console.print("{controller.free_spares()} spares are free")
}

fn main() {
  remap_in_memory()
  save_and_load()
}
