// Keeps track of which changes to a table are in an image that's safely stored.

import ./blocks { Geometry, PhysicalBlock }
import ./image { Version }

// Counts a table's changes within one boot. Changes with no save between them share a revision,
// since every image has all of them or none.
type Revision = u64

// The table that a controller starts with, which puts every block in its first place.
const first_revision: Revision = 1

// A point in a table's history. A change that moves no block makes a save due, but holds nothing.
data Mark { change: Revision, move: Revision }

// Stands for an image that was saved. Only a save makes one.
pub type Receipt { pub readonly number: u32, boot: u64, saved: Mark }
  claim @saved.move >= first_revision

pub type Ledger {
  boot: u64,
  latest: Mark,
  confirmed: Mark,
  // The revision that the next change gets. No image has it yet.
  next: Revision,
  // The revision at which each spare got its block.
  moves: List<Revision>,
  first_spare: u32,
}
  claim first_revision <= @latest.move <= @latest.change <= @next
  claim @confirmed.change < @next and @confirmed.move < @next
  claim every move in @moves { first_revision <= move <= @latest.move }

pub spec fn Ledger.is_for(self, geometry: Geometry) -> Bool {
  @first_spare == geometry.blocks and @moves.size == geometry.spares
}

// Whether the receipt's image has the table as it is now.
pub spec fn Ledger.has_every_change(self, receipt: Receipt) -> Bool {
  receipt.saved.change >= @latest.change
}

// Whether the receipt's image has the block that's stored at this place there.
pub spec fn Ledger.has_move_to(self, receipt: Receipt, place: PhysicalBlock) -> Bool {
  receipt.saved.move >= @move_to(place)
}

// Nothing is confirmed yet, not even the blocks that are at home. That goes for a loaded table too,
// since a slot that the load misread could outrank its image at the next boot.
pub fn Ledger.new(geometry: Geometry, boot: u64) -> Ledger {
  Ledger {
    boot,
    latest: Mark { change: first_revision, move: first_revision },
    confirmed: Mark { change: 0, move: 0 },
    next: first_revision + 1,
    moves: List.filled(geometry.spares, first_revision),
    first_spare: geometry.blocks,
  }
}

pub fn Ledger.version(self) -> Version { Version { boot: @boot, revision: @latest.change } }

pub fn Ledger.has_confirmed_image(self) -> Bool { @confirmed.move >= first_revision }

pub fn Ledger.is_save_due(self) -> Bool { @latest.change > @confirmed.change }

pub fn Ledger.has_unconfirmed_move(self) -> Bool { @latest.move > @confirmed.move }

// Whether the block that's stored at this place came there after the newest confirmed image.
pub fn Ledger.is_unconfirmed(self, place: PhysicalBlock) -> Bool {
  @move_to(place) > @confirmed.move
}

fn Ledger.move_to(self, place: PhysicalBlock) -> Revision {
  @moves.get(Int(place) - @first_spare) else first_revision
}

pub fn Ledger.note_change(edit self) { @latest.change = @next }

pub fn Ledger.note_move(edit self, spare: PhysicalBlock) {
  require 0 <= Int(spare) - @first_spare < @moves.size

  @latest = Mark { change: @next, move: @next }
  @moves[Int(spare) - @first_spare] = @next
}

// Returns the receipt for an image of the table as it is now.
pub fn Ledger.note_save(edit self, number: u32) -> Receipt {
  if @latest.change == @next { @next = @next.checked_add(1) else out_of_revisions() }
  Receipt { number, boot: @boot, saved: @latest }
}

// Each boot counts from the start, so no image can bring this nearer.
fn out_of_revisions() -> never { panic("a controller has saved 2^64 different tables") }

// False for a receipt from another boot, whose revisions mean nothing here.
pub fn Ledger.has_issued(self, receipt: Receipt) -> Bool {
  receipt.boot == @boot
    and receipt.saved.change <= @latest.change
    and receipt.saved.move <= @latest.move
    and max(receipt.saved.change, receipt.saved.move) < @next
}

// Returns whether that confirmed a move.
pub fn Ledger.confirm(edit self, receipt: Receipt) -> Bool {
  if not @has_issued(receipt) { return false }
  @confirmed.change = max(@confirmed.change, receipt.saved.change)
  if receipt.saved.move <= @confirmed.move { return false }
  @confirmed.move = receipt.saved.move
  true
}
