// Runs firmware with two storage slots on a simulated flash array while its blocks fail. After
// every step, it checks that a power cut there would lose no completed write, even if the next boot
// misread a slot.

import random
import remapper { Controller, Geometry, Loaded, LogicalBlock, PhysicalBlock, Receipt }
import ./helpers {
  OpenRemap, Restart, dispatch_all, erase_retired_blocks, first_boot, images_around_a_move,
  replace_block, restart, save, save_and_confirm, submit, with_bit_flipped, write_to,
}

with helpers.Numbers = helpers.Counter {}

const geometry = Geometry { blocks: 3, spares: 8, pages_per_block: 1 }
const queue_depth: u32 = 4
const erased_slot: List<u8> = List.filled(remapper.image_size(geometry), u8(0xff))

// The slot that a boot reads with a bit flipped, unless it has the newest confirmed image.
const misreads: List<Size?> = [none, 0, 1]

// An image that's on its way into the slot that isn't the newest.
data Storing { bytes: List<u8>, receipt: Receipt, written: Size = 0 }

unique type Rig {
  controller: Controller,
  remaps: List<OpenRemap> = [],
  slots: List<List<u8>> = [erased_slot, erased_slot],
  newest_slot: Size = 1,
  newest_confirmed: List<u8>? = none,
  storing: Storing? = none,
  has_confirmed_since_start: Bool = false,
  // Each write stores a new number. These are by physical block, and by logical block.
  flash: List<Int> = List.filled(Int(geometry.blocks) + geometry.spares, 0),
  last_written: List<Int> = List.filled(geometry.blocks, 0),
  writes: Int = 0,
}

type Step = submit | dispatch | complete | fail_block | advance | cancel | store

fn Rig.take_step(edit self, step: Step, edit rng: random.Rng) {
  tag = u32(rng.below(queue_depth))
  block = LogicalBlock(u32(rng.below(geometry.blocks)))
  match step {
    :submit => if @controller.stage(tag) == :idle {
      @controller.submit(tag, write_to(block)) catch e { panic("{e}") }
    }
    :dispatch => _ = @controller.dispatch()
    :complete => if @controller.stage(tag) == :in_flight { @complete(tag) }
    :fail_block => if rng.below(4) == 0 { @fail_block(block) }
    :advance => if not @remaps.is_empty() { @advance(rng.below(@remaps.size)) }
    :cancel => if rng.below(4) == 0 { @cancel() }
    :store => @store(1 + rng.below(erased_slot.size))
  }

  erase_retired_blocks(@controller, edit @flash)
}

fn Rig.complete(edit self, tag: remapper.Tag) {
  transfer = @controller.transfer(tag) else panic("the tag is idle")
  @writes += 1
  @flash[Int(transfer.address)] = @writes
  @last_written[Int(transfer.command.block)] = @writes
  @controller.complete(tag) catch e { panic("{e}") }
}

fn Rig.fail_block(edit self, block: LogicalBlock) {
  failed = @controller.lookup(block) else panic("no such block")
  remap = @controller.begin_remap(failed) catch e {
    if e is :already_remapping | :no_spare { return }
    panic("{e}")
  }

  if @has_confirmed_since_start { @flash[Int(remap.spare)] = -1 }  // It's erased.
  @remaps.push(:waiting(take remap))
}

fn Rig.advance(edit self, at: Size) {
  match @remaps.remove(at) {
    :copying(go_ahead) => @controller.commit(take go_ahead)
    :waiting(remap) => match @controller.start_copy(take remap) {
      :waiting(unfinished) => @remaps.push(:waiting(take unfinished))
      :go_ahead(go_ahead) => {
        @flash[Int(go_ahead.to())] = @flash[Int(go_ahead.from())]
        @remaps.push(:copying(take go_ahead))
      }
    }
  }
}

fn Rig.cancel(edit self) {
  if @remaps.pop() is some(open) { @controller.cancel(open.into_remap()) }
}

// Does the next part of a save: making the image, writing up to count bytes of it, or confirming.
fn Rig.store(edit self, count: Size) {
  Storing { bytes, receipt, written } = @storing.take() else {
    if not @controller.is_save_due() { return }
    image = save(edit @controller)
    @storing = Storing { bytes: image.bytes, receipt: image.receipt }
    return
  }

  if written == bytes.size {
    @controller.confirm(receipt)
    @newest_confirmed = bytes
    @has_confirmed_since_start = true
    @newest_slot = 1 - @newest_slot
    return
  }

  end = min(written + count, bytes.size)
  @slots[1 - @newest_slot][..end].copy_from(bytes[..end])
  @storing = Storing { bytes, receipt, written: end }
}

fn format(number: u32) -> Controller {
  Controller.first_boot(geometry, queue_depth, number, bad_blocks: [1, 4]) catch e { panic("{e}") }
}

// Returns what would start up if the power were cut now, and that boot misread one slot, or none.
fn Rig.after_power_cut(self, misread: Size?) -> Rig {
  number = @controller.number + 1
  var images = @slots
  if misread is some(slot) and @newest_confirmed != images[slot] { images[slot][0] ^= 1 }
  loaded = Controller.load(geometry, queue_depth, number, [images[0], images[1]]) catch _ {
    // Firmware reads its slots again.
    if misread is not none { return @after_power_cut(none) }

    // The very first image was never stored, so the array is formatted again.
    expect @writes == 0 and @newest_confirmed is none
    return Rig { controller: format(number) }
  }

  Loaded { controller, taken, remaps: reopened, .. } = take loaded
  for block, written in @last_written {
    place = controller.lookup(LogicalBlock(u32(block))) else panic("no such block")
    expect @flash[Int(place)] == written
  }

  var remaps = List<OpenRemap>()
  for remap in take reopened { remaps.push(:waiting(take remap)) }
  Rig {
    controller,
    remaps: take remaps,
    slots: @slots,
    newest_slot: taken,
    newest_confirmed: @newest_confirmed,
    flash: @flash,
    last_written: @last_written,
    writes: @writes,
  }
}

fn Rig.discard(take self) {
  Rig { controller, remaps, .. } = take self
  var ending = controller
  for open in take remaps { ending.cancel(open.into_remap()) }
}

test "a power cut at any moment loses no completed write" {
  var writes = 0, spares_used = 0
  for seed in 0..100 {
    var rng = random.new(seed), rig = Rig { controller: format(number: 0) }
    for _ in 0..600 {
      rig.take_step(Step.all[rng.below(Step.all.size)], edit rng)
      for misread in misreads { rig.after_power_cut(misread).discard() }

      // Now and then, the power really is cut.
      if rng.below(60) == 0 {
        restarted = rig.after_power_cut(misreads[rng.below(misreads.size)])
        replace(edit rig, take restarted).discard()
      }
    }

    writes += rig.writes
    spares_used += Int(geometry.spares) - rig.controller.free_spares()
    rig.discard()
  }

  // A controller that held everything for good would lose nothing either.
  expect writes > 500 and spares_used > 500
}

// The tests below each cut the power at one chosen moment, on the helpers' usual geometry.

test "a write survives an unconfirmed image that's misread at one boot, and sound at the next" {
  (a, b) = images_around_a_move()
  Restart { controller, taken, reasons } = restart([a, with_bit_flipped(b, 0)])
  var second = controller
  expect taken == 0 and reasons == [none, :damaged] and second.is_save_due()
  submit(edit second, 0, :write, 2)
  expect second.dispatch() is none
  second.hurry(0)
  expect second.dispatch() is none
  c = save(edit second)
  expect second.dispatch() is none
  second.confirm(c.receipt)
  expect not second.is_save_due() and dispatch_all(edit second) == [(0, 2)]
  second.complete(0)

  third = restart([each(a, b), c.bytes])
  expect third.taken == 1 and third.controller.lookup(2) == 2
}

// Returns the address that a read is sent to.
fn read_after_restart(images: [[u8]], block: LogicalBlock) -> PhysicalBlock? {
  var controller = restart(images).controller
  save_and_confirm(edit controller)
  submit(edit controller, 0, :read, block)
  controller.dispatch()?.address
}

test "a write is found after a power cut, though firmware erases the blocks that it retires" {
  written = 7
  var controller = first_boot([]), flash = List.filled(104, 0)
  a = save(edit controller)
  controller.confirm(a.receipt)
  submit(edit controller, 0, :write, 2)
  expect dispatch_all(edit controller) == [(0, 2)]
  flash[2] = written
  controller.complete(0)

  flash[100] = flash[2]
  replace_block(edit controller, 2, to: 100)
  erase_retired_blocks(controller, edit flash)
  b = save(edit controller)
  erase_retired_blocks(controller, edit flash)
  expect read_after_restart([a.bytes], block: 2) == 2 and flash[2] == written

  controller.confirm(b.receipt)
  erase_retired_blocks(controller, edit flash)
  expect read_after_restart([a.bytes, b.bytes], block: 2) == 100
  expect flash[100] == written and flash[2] != written
}
