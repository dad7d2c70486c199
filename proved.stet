// Laws that hold of every controller, whatever calls have been made on it. They use only what a
// caller can see.

import ./remapper { Controller, LogicalBlock, PhysicalBlock, Tag }

pub proof fn no_two_blocks_share_a_location(
  controller: Controller,
  a: LogicalBlock,
  b: LogicalBlock,
) {
  claim if a != b and controller.lookup(a) is some(location) { controller.lookup(b) != location }
}

// So a lookup never leads to a block that's retired, free or reserved.
pub proof fn lookups_are_in_service(controller: Controller, block: LogicalBlock) {
  claim if controller.lookup(block) is some(location) {
    controller.state(location) == :serving(block) or controller.state(location) == :failing(block)
  }
}

pub proof fn no_command_addresses_a_retired_block(controller: Controller, tag: Tag) {
  claim if controller.transfer(tag) is some(transfer) {
    controller.state(transfer.address) != :retired
  }
}

pub proof fn a_block_is_itself_until_retired(controller: Controller, number: u32) {
  require number < controller.geometry.blocks
  claim controller.lookup(LogicalBlock(number)) == PhysicalBlock(number)
    or controller.state(PhysicalBlock(number)) == :retired
}
