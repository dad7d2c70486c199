// The terms that the controller's claims are written in. None of this code is built.

part of remapper

// Commands

// The tags of the queued commands, from front to back. That's oldest first, unless one was hurried.
pub spec fn Controller.order(self) -> [Tag] { @queue.order() }

// The tags of one block's queued commands, in the order that they'll start.
pub spec fn Controller.order_for(self, block: LogicalBlock) -> [Tag] {
  @order().filter(tag => @block_of(tag) == block)
}

// The block that a command is for, or none if the tag is idle.
pub spec fn Controller.block_of(self, tag: Tag) -> LogicalBlock? { @queue.block_of(tag) }

// The steps that the calls so far have paid for, where a step adds, removes, skips or moves one
// queued command. It's never less than the steps that they've taken, so a limit on what a call adds
// to it is an amortized limit on that call's work.
pub spec fn Controller.paid(self) -> Int {
  claim result >= @queue.steps()

  @queue.paid()
}

// Whether a command addresses a block that's being remapped, or that waits for an image.
pub spec fn Controller.is_held(self, tag: Tag) -> Bool {
  @transfer(tag) is some(transfer)
    and (@state(transfer.address) is some(:failing(_)) or @awaits_image(transfer.command.block))
}

spec fn fits_in_block(command: Command, geometry: Geometry) -> Bool {
  command.first_page < command.first_page + command.page_count <= geometry.pages_per_block
}

// Blocks and remaps

// What each spare is used for, which settles the whole table.
spec fn Controller.spares(self) -> [remap_table.Spare] { @table.spares }

// Whether no command is in flight on a block.
pub spec fn Controller.is_quiet(self, block: PhysicalBlock) -> Bool {
  every tag: Tag {
    if @stage(tag) == :in_flight { @transfer(tag)?.address != block }
  }
}

spec fn Controller.has_other_states_of(
  self,
  before: Controller,
  failed: PhysicalBlock,
  spare: PhysicalBlock,
) -> Bool {
  every other: PhysicalBlock {
    other == failed or other == spare or @state(other) == before.state(other)
  }
}

// Whether every remap that was under way still is, apart from that of one block.
spec fn Controller.has_other_remaps_of(self, before: Controller, failed: PhysicalBlock) -> Bool {
  every other: Remap {
    if before.has_begun(other) and other.failed != failed { @has_begun(other) }
  }
}

// Images

pub spec fn Controller.is_lasting(self) -> Bool { @ledger is not none }

// Whether a lasting controller has yet to have an image confirmed that has the block's latest move.
// A start counts as a move of every block.
pub spec fn Controller.awaits_image(self, block: LogicalBlock) -> Bool {
  @ledger is some(kept) and @lookup(block) is some(place) and kept.awaits_image_at(place)
}

// The version that an image would have if it were saved now, on a lasting controller.
spec fn Controller.version(self) -> image.Version? { (try @ledger).version() }
spec fn Controller.boot(self) -> u64? { @version()?.boot }

// Whether the bytes start with an image of the table as it is now.
pub spec fn Controller.is_saved_in(self, bytes: [u8]) -> Bool {
  @is_lasting() and image.describes(bytes, @geometry, @spares())
}

// Whether a receipt is one that this controller could have given, since it last started.
pub spec fn Controller.has_issued(self, receipt: Receipt) -> Bool {
  receipt.number == @number and @ledger is some(kept) and kept.has_issued(receipt)
}

// Whether the table hasn't changed since the receipt's image was saved.
pub spec fn Controller.has_every_change(self, receipt: Receipt) -> Bool {
  @ledger is some(kept) and kept.has_every_change(receipt)
}

// Whether a block hasn't moved since the receipt's image was saved.
pub spec fn Controller.has_latest_move(self, receipt: Receipt, block: LogicalBlock) -> Bool {
  @ledger is some(kept) and @lookup(block) is some(place) and kept.has_move_to(receipt, place)
}
