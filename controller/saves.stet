// Saving an image of a lasting controller's table, and confirming that it's safely stored.

part of remapper

// The number of bytes that save writes.
pub fn image_size(geometry: Geometry) -> Size {
  claim result == 40 + 8 * geometry.spares

  image.size(geometry)
}

// Whether the table has changed since the newest confirmed image was saved, or none has been
// confirmed since this controller started.
pub fn Controller.is_save_due(self) -> Bool { @ledger is some(kept) and kept.is_save_due() }

// Whether this is a lasting controller that has had no image confirmed since it started.
fn Controller.awaits_first_image(self) -> Bool {
  @ledger is some(kept) and kept.awaits_first_image()
}

// A buffer that's too short has the size that's needed.
pub type SaveError = not_lasting | buffer_too_short(Size)

SaveError is Shown {
  fn text(self) -> Text {
    match self {
      :not_lasting => "the controller keeps its table only in memory"
      :buffer_too_short(needed) => "the buffer is shorter than the image's {needed} bytes"
    }
  }
}

// Writes an image of the table to the start of the buffer. Store it, and then confirm the receipt.
pub fn Controller.save(edit self, edit buffer: [u8]) -> Receipt fails SaveError {
  claim never allocates
  claim never frees
  claim never panics except [ledger.out_of_revisions]
  claim succeeds == (@is_lasting() and buffer.size >= image_size(@geometry))
  claim if fails { identical(self, old self) and buffer == old buffer }
  claim if fails :not_lasting { not @is_lasting() }
  claim if fails :buffer_too_short(needed) {
    buffer.size < needed and needed == image_size(@geometry)
  }

  claim if succeeds {
    @is_saved_in(buffer)
      and @version() == image.version_of(buffer)
      and @has_issued(result)
      and @has_every_change(result)
  }

  claim every at in image_size(@geometry)..buffer.size { buffer[at] == (old buffer)[at] }
  claim if succeeds {
    every block: LogicalBlock {
      @has_latest_move(result, block) == (@lookup(block) is not none)
    }
  }

  claim identical(@queue, old @queue)

  edit kept = @ledger else fail :not_lasting
  if buffer.size < image_size(@geometry) { fail :buffer_too_short(image_size(@geometry)) }
  image.write(edit buffer, @geometry, kept.version(), @table.spares)
  kept.note_save(@number)
}

// Records that the receipt's image is safely stored, which releases the blocks whose latest moves
// are in it. A receipt from a controller with another number is the caller's bug, and panics.
pub fn Controller.confirm(edit self, receipt: Receipt) {
  require receipt.number == @number
  claim never allocates
  claim never frees
  claim never panics
  claim every block: LogicalBlock {
    @awaits_image(block)
      == ((old self).awaits_image(block)
        and not (@has_issued(receipt) and @has_latest_move(receipt, block)))
  }

  claim @is_save_due()
    == ((old self).is_save_due() and not (@has_issued(receipt) and @has_every_change(receipt)))
  claim @awaits_first_image() == ((old self).awaits_first_image() and not @has_issued(receipt))
  claim @paid() <= (old self).paid() + 2 * @queue_depth()

  // A rewind has dispatch look at every held command again, so it's only for a confirmed move.
  if edit @ledger is some(kept) and kept.confirm(receipt) { @queue.rewind() }
}
