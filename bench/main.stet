// Times commands, hurries and remaps on an array of a million blocks, with the queue kept full.

import random
import remapper { Command, Controller, Geometry, LogicalBlock, PhysicalBlock, Remap, Tag }

const geometry = Geometry { blocks: 1 << 20, spares: 20_000, pages_per_block: 256 }
const command_count = 10_000_000
const save_count = 1000
const hurry_count = 10_000

fn write_to(block: u32) -> Command {
  Command { operation: :write, block: LogicalBlock(block), first_page: 0, page_count: 8 }
}

fn any_write(edit rng: random.Rng) -> Command { write_to(u32(rng.below(geometry.blocks))) }

fn commit(edit controller: Controller, take remap: Remap) {
  :go_ahead(go_ahead) = controller.start_copy(take remap) else panic("nothing is in flight")
  controller.commit(take go_ahead)
}

// Dispatches and completes a command, and submits another in its place, over and over.
fn time_commands(edit controller: Controller, edit rng: random.Rng) -> Text {
  start = Clock.monotonic()
  for _ in 0..command_count {
    transfer = controller.dispatch() else panic("the queue has a command that can start")
    controller.complete(transfer.tag)
    controller.submit(transfer.tag, any_write(edit rng))
  }

  per_call(start, command_count)
}

// The slow case for a hurry: the command is at the back of a full queue.
fn time_hurries(depth: u32) -> Text {
  var controller = Controller.new(geometry, depth, number: 0)
  for tag in reverse 0..depth { controller.submit(tag, write_to(tag)) }
  start = Clock.monotonic()
  for i in 0..hurry_count { controller.hurry(Tag(i % depth)) }
  time = per_call(start, hurry_count)
  if controller.dispatch()?.tag != Tag((hurry_count - 1) % depth) { panic("it should be first") }
  time
}

// Uses up the spares, on blocks that have a command in the queue.
fn time_remaps(edit controller: Controller) -> Text {
  count = controller.free_spares()
  start = Clock.monotonic()
  for i in 0..count {
    transfer =
      controller.transfer(Tag(i % controller.queue_depth())) else panic("the queue is full")
    remap = controller.begin_remap(transfer.address)
    commit(edit controller, take remap)
    if controller.redirected().is_empty() { panic("the command should have moved") }
  }

  per_call(start, count)
}

// The slow case for dispatch: all of the queue but its last command is held.
fn time_held_queue(depth: u32, edit rng: random.Rng) -> Text {
  // The block that fails is an extra one, which the random writes never reach.
  extra = geometry.blocks
  var controller = Controller.new(Geometry { ..geometry, blocks: extra + 1 }, depth, number: 0)
  for tag in 0..depth - 1 { controller.submit(tag, write_to(extra)) }
  controller.submit(depth - 1, any_write(edit rng))
  remap = controller.begin_remap(PhysicalBlock(extra))
  time = time_commands(edit controller, edit rng) catch e { panic("{e}") }
  commit(edit controller, take remap)
  if controller.redirected().size != depth - 1 { panic("every held command should have moved") }
  time
}

// A lasting controller's slow case for dispatch: some other block's move is unconfirmed.
fn time_lasting(depth: u32, edit rng: random.Rng) -> Text {
  extra = geometry.blocks
  larger = Geometry { ..geometry, blocks: extra + 1 }
  var controller = Controller.first_boot(larger, depth, number: 0, bad_blocks: [])
  var buffer = List.filled(remapper.image_size(larger), u8(0))
  start = Clock.monotonic()
  for _ in 0..save_count {
    receipt = controller.save(edit buffer)
    controller.confirm(receipt)
  }

  save = per_call(start, save_count)
  for tag in 0..depth { controller.submit(tag, any_write(edit rng)) }
  command = time_commands(edit controller, edit rng)
  remap = controller.begin_remap(PhysicalBlock(extra))
  commit(edit controller, take remap)
  unconfirmed = time_commands(edit controller, edit rng)
  "{command} a command, {unconfirmed} with a move unconfirmed, {save} a save"
}

fn per_call(start: MonotonicTime, calls: Int) -> Text {
  nanoseconds = (Clock.monotonic() - start).float_seconds() * 1e9 / F64(calls)
  "{nanoseconds.to_fixed(0)} ns"
}

fn main() {
  var rng = random.new(1)
  for depth in [u32(32), 1024, 65_536] {
    var controller = Controller.new(geometry, depth, number: 0)
    for tag in 0..depth { controller.submit(tag, any_write(edit rng)) }
    command = time_commands(edit controller, edit rng)
    held = time_held_queue(depth, edit rng)
    remap = time_remaps(edit controller)
    Console.print("depth {depth}: {command} a command, {held} behind held ones, {remap} a remap")
    Console.print("  {time_hurries(depth)} a hurry")
    Console.print("  lasting: {time_lasting(depth, edit rng)}")
  }
}
