// Laws that hold of every controller, whatever calls have been made on it. They use only what a
// caller can see.

import ./remapper { Controller, LogicalBlock, PhysicalBlock, Remap, RemapError, Tag }

pub proof fn no_two_blocks_share_a_location(
  controller: Controller,
  a: LogicalBlock,
  b: LogicalBlock,
) {
  claim if a != b and controller.lookup(a) is some(location) { controller.lookup(b) != location }
}

// So a lookup never leads to a block that's retired, free or reserved.
pub proof fn lookups_are_in_service(controller: Controller, block: LogicalBlock) {
  claim if controller.lookup(block) is some(location) {
    controller.state(location) == :serving(block) or controller.state(location) == :failing(block)
  }
}

pub proof fn no_command_addresses_a_retired_block(controller: Controller, tag: Tag) {
  claim if controller.transfer(tag) is some(transfer) {
    controller.state(transfer.address) != :retired
  }
}

pub proof fn a_block_is_itself_until_retired(controller: Controller, number: u32) {
  require number < controller.geometry.blocks
  claim controller.lookup(LogicalBlock(number)) == PhysicalBlock(number)
    or controller.state(PhysicalBlock(number)) == :retired
}

// So no command is forgotten: dispatch's claims about the order cover every one that's queued.
pub proof fn each_queued_command_is_in_line_once(controller: Controller, tag: Tag) {
  claim controller.order().count_of(tag) == Int(controller.stage(tag) == :queued)
}

// A command is never held up by another block's remap, and never let through during its own, or
// before its block's move is confirmed.
pub proof fn a_command_is_held_only_for_its_own_block(controller: Controller, tag: Tag) {
  claim if controller.transfer(tag) is some(transfer) {
    controller.lookup(transfer.command.block) == transfer.address
      and controller.is_held(tag)
        == (controller.state(transfer.address) == :failing(transfer.command.block)
          or controller.awaits_image(transfer.command.block))
  }
}

// So a block's data can't be left in a place that no lookup leads to.
pub proof fn a_block_in_service_is_found(controller: Controller, location: PhysicalBlock) {
  claim if controller.state(location) is some(:serving(block) | :failing(block)) {
    controller.lookup(block) == location
  }
}

// A controller has begun each remap that it returns, and never changes its number. So that remap is
// foreign to every controller with another number, whatever their geometries and states.
pub proof fn a_remap_belongs_to_one_number(first: Controller, second: Controller, remap: Remap) {
  claim if first.has_begun(remap) and second.has_begun(remap) { first.number == second.number }
}

// A save leaves is_saved_in true of its buffer. So its image is sound, whatever the table.
pub proof fn a_saved_table_can_be_loaded(saved: Controller, bytes: [u8], depth: u32, number: u32) {
  require saved.is_saved_in(bytes)
  claim Controller.load(saved.geometry, depth, number, [bytes]) succeeds
}

// A load leaves is_saved_in true of the image that it took. So it gives back just what was saved.
pub proof fn an_image_has_one_table(saved: Controller, loaded: Controller, bytes: [u8]) {
  require saved.is_saved_in(bytes), loaded.is_saved_in(bytes)
  claim loaded.geometry == saved.geometry
  claim every block: LogicalBlock { loaded.lookup(block) == saved.lookup(block) }
  claim every block: PhysicalBlock { loaded.state(block) == saved.state(block) }
}

// Whatever the errors are called, a caller that ignores late reports doesn't ignore a bad spare.
pub fn a_bad_spare_is_not_taken_for_a_late_report(
  edit first: Controller,
  spare: PhysicalBlock,
  edit second: Controller,
  retired: PhysicalBlock,
) -> Bool {
  require first.state(spare) is some(:free | :reserved(_)), second.state(retired) == :retired
  claim result

  refusal(edit first, spare) != refusal(edit second, retired)
}

// Reports a block as bad, and returns the error if that's refused.
fn refusal(edit controller: Controller, failed: PhysicalBlock) -> RemapError? {
  remap = controller.begin_remap(failed) catch e { return e }
  controller.cancel(take remap)
  none
}
