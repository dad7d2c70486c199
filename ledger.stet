// Keeps track of which changes to a table are in an image that's safely stored.
//
// A block awaits an image from when it moves until an image that has the move is confirmed. A start
// counts as a move of every block, even those that are at home. That goes for a load too, since a
// slot that it misread could outrank the loaded image at the next boot.

import ./blocks { Geometry, PhysicalBlock }
import ./image { Version }

// Counts a table's changes within one boot. Changes with no save between them share a revision,
// since every image has all of them or none.
type Revision = u64

// The revision of the table that a controller starts with, and so of every block's first move.
const start_revision: Revision = 1

// A point in a table's history: the revisions of the latest change, and of the latest move. A
// change that moves no block makes a save due, but holds nothing.
data Mark { change: Revision, move: Revision }

// Stands for an image that was saved. Only a save makes one.
pub type Receipt { pub readonly number: u32, boot: u64, saved: Mark }
  claim @saved.move >= start_revision

pub type Ledger {
  boot: u64,
  latest: Mark,
  confirmed: Mark,
  // The revision that the next change gets. No image has it yet.
  next: Revision,
  // The revision at which each spare got its block, or the start's if it hasn't got one since.
  moves: List<Revision>,
  first_spare: u32,
}
  claim start_revision <= @latest.move <= @latest.change <= @next
  claim @confirmed.change < @next and @confirmed.move < @next
  claim every move in @moves { start_revision <= move <= @latest.move }

pub spec fn Ledger.is_for(self, geometry: Geometry) -> Bool {
  @first_spare == geometry.blocks and @moves.size == geometry.spares
}

// Whether the receipt's image has the table as it is now.
pub spec fn Ledger.has_every_change(self, receipt: Receipt) -> Bool {
  receipt.saved.change >= @latest.change
}

// Whether the receipt's image has the block that's stored at this place there.
pub spec fn Ledger.has_move_to(self, receipt: Receipt, place: PhysicalBlock) -> Bool {
  receipt.saved.move >= @move_to(place)
}

// Nothing is confirmed yet, so every block awaits an image.
pub fn Ledger.new(geometry: Geometry, boot: u64) -> Ledger {
  Ledger {
    boot,
    latest: Mark { change: start_revision, move: start_revision },
    confirmed: Mark { change: 0, move: 0 },
    next: start_revision + 1,
    moves: List.filled(geometry.spares, start_revision),
    first_spare: geometry.blocks,
  }
}

pub fn Ledger.version(self) -> Version { Version { boot: @boot, revision: @latest.change } }

pub fn Ledger.is_save_due(self) -> Bool { @latest.change > @confirmed.change }

// Whether no image has been confirmed since the start. Every image has the start's move, so any one
// would have confirmed it.
pub fn Ledger.awaits_first_image(self) -> Bool { @is_unconfirmed(start_revision) }

pub fn Ledger.awaits_image_anywhere(self) -> Bool { @is_unconfirmed(@latest.move) }

// Whether the block that's stored at this place came there after the newest confirmed image.
pub fn Ledger.awaits_image_at(self, place: PhysicalBlock) -> Bool {
  @is_unconfirmed(@move_to(place))
}

fn Ledger.is_unconfirmed(self, move: Revision) -> Bool { move > @confirmed.move }

// The revision at which the block that's stored at this place came there.
fn Ledger.move_to(self, place: PhysicalBlock) -> Revision {
  // Blocks move only to spares, so one that's at home has been there since the start.
  if @spare_position(place) is some(position) { @moves[position] } else { start_revision }
}

// A place's position among the spares, or none if it isn't one.
fn Ledger.spare_position(self, place: PhysicalBlock) -> Size? {
  position = Int(place) - @first_spare
  if 0 <= position < @moves.size { position } else { none }
}

pub fn Ledger.note_change(edit self) { @latest.change = @next }

pub fn Ledger.note_move(edit self, spare: PhysicalBlock) {
  require 0 <= Int(spare) - @first_spare < @moves.size

  @latest = Mark { change: @next, move: @next }
  @moves[Int(spare) - @first_spare] = @next
}

// Returns the receipt for an image of the table as it is now.
pub fn Ledger.note_save(edit self, number: u32) -> Receipt {
  if @latest.change == @next { @next = @next.checked_add(1) else out_of_revisions() }
  Receipt { number, boot: @boot, saved: @latest }
}

// Each boot counts from the start, so no image can bring this nearer.
fn out_of_revisions() -> never { panic("a controller has saved 2^64 different tables") }

// False for a receipt from another boot, whose revisions mean nothing here.
pub fn Ledger.has_issued(self, receipt: Receipt) -> Bool {
  receipt.boot == @boot
    and receipt.saved.change <= @latest.change
    and receipt.saved.move <= @latest.move
    and max(receipt.saved.change, receipt.saved.move) < @next
}

// Returns whether that confirmed a move.
pub fn Ledger.confirm(edit self, receipt: Receipt) -> Bool {
  if not @has_issued(receipt) { return false }
  @confirmed.change = max(@confirmed.change, receipt.saved.change)
  if receipt.saved.move <= @confirmed.move { return false }
  @confirmed.move = receipt.saved.move
  true
}
