// Updates a flash bad-block remap table while commands are queued. This file has the Controller and
// the claims that span its calls. The calls themselves are in controller/.

pub module

must only panic explicitly

part controller/starts, controller/commands, controller/remaps, controller/saves, controller/terms

import ./blocks
import ./image
import ./ledger { Ledger }
import ./line
import ./queue { Queue }
import ./remap_table { RemapTable }

pub type LogicalBlock = blocks.LogicalBlock
pub type PhysicalBlock = blocks.PhysicalBlock
pub type Geometry = blocks.Geometry
pub type Tag = line.Tag
pub type Operation = queue.Operation
pub type Command = queue.Command
pub type Transfer = queue.Transfer
pub type Stage = queue.Stage
pub type BlockState = remap_table.BlockState
pub type Remap = remap_table.Remap
pub type RemapError = remap_table.RemapError
pub type RetireError = remap_table.RetireError
pub type FirstBootError = remap_table.FirstBootError
pub type Receipt = ledger.Receipt
pub type Unsound = image.Unsound
pub type NoSoundImage = image.NoSoundImage

// It can't be copied, since a copy could end one of its remaps and leave that block held for good.
pub unique type Controller {
  pub readonly geometry: Geometry,
  pub readonly number: u32,
  table: RemapTable,
  queue: Queue,
  // Only a lasting controller has one.
  ledger: Ledger?,
}
  // The parts are all for one array, and what a controller was started with never changes.
  claim @table.controller_number == @number and @table.is_for(@geometry)
  claim if @ledger is some(kept) { kept.is_for(@geometry) }
  claim every method {
    @geometry == old @geometry
      and @number == old @number
      and @queue_depth() == (old self).queue_depth()
  }
  claim every method {
    @is_lasting() == (old self).is_lasting() and @boot() == (old self).boot()
  }

  // Commands

  // Every command, queued or in flight, addresses the place where its block is now.
  claim every tag: Tag {
    if @queue.transfer(tag) is some(transfer) {
      @table.lookup(transfer.command.block) == transfer.address
        and fits_in_block(transfer.command, @geometry)
    }
  }
  // Only these four calls add, drop, change or reorder a command. A commit changes only addresses.
  claim every method except [submit, hurry, dispatch, complete] {
    @order() == (old self).order() and every tag: Tag {
      @stage(tag) == (old self).stage(tag)
        and @transfer(tag)?.command == (old self).transfer(tag)?.command
    }
  }
  // A transfer that has started stays as it is until it completes.
  claim every method except [complete] {
    every tag: Tag {
      if (old self).stage(tag) == :in_flight {
        @stage(tag) == :in_flight and @transfer(tag) == (old self).transfer(tag)
      }
    }
  }
  // Dispatch passes over a command only while its block is held.
  claim every tag in @queue.skipped() {
    @queue.transfer(tag) is some(transfer) and holds(@table, @ledger, transfer.command.block)
  }
  // Only these six calls work on the queue's order, or leave such work for a later call.
  claim every method except [submit, hurry, dispatch, commit, cancel, confirm] {
    @paid() <= (old self).paid()
  }

  // Blocks and remaps

  // Every block that the host sees has a place, and no other does.
  claim every block: LogicalBlock {
    (@lookup(block) is not none) == (u32(block) < @geometry.blocks)
  }
  // Only these four calls change the table, so commands come and go without any effect on it.
  claim every method except [begin_remap, commit, cancel, retire_spare] {
    identical(@table, old @table)
  }
  // Only a commit moves a block, and its report of what it redirected stands until the next one.
  claim every method except [commit] {
    every block: LogicalBlock { @lookup(block) == (old self).lookup(block) }
  }
  claim every method except [commit] { @redirected() == (old self).redirected() }
  // A retired block never comes back, as a spare or as anything else.
  claim every method {
    every block: PhysicalBlock {
      if (old self).state(block) == :retired { @state(block) == :retired }
    }
  }
  // Only a commit or a cancel ends a remap. Until then its two blocks keep their states, and it
  // passes the has_begun check that each call on a remap requires.
  claim every method except [commit, cancel] {
    every block: PhysicalBlock {
      if (old self).state(block) is some(:failing(_) | :reserved(_)) {
        @state(block) == (old self).state(block)
      }
    }
  }
  claim every method except [commit, cancel] {
    every remap: Remap {
      if (old self).has_begun(remap) { @has_begun(remap) }
    }
  }
  // Nothing starts on a block whose data is being moved.
  claim every method {
    every tag: Tag {
      if (old self).stage(tag) != :in_flight and @stage(tag) == :in_flight {
        @transfer(tag) is some(started) and @state(started.address) is some(:serving(_))
      }
    }
  }
  // Nothing runs on a failed block from its go-ahead until its remap ends.
  claim every method {
    every remap: Remap {
      if (old self).has_begun(remap) and (old self).is_quiet(remap.failed) {
        @is_quiet(remap.failed)
      }
    }
  }

  // Images

  // No command runs, and so no write completes, in a place that a power cut could undo.
  claim every tag: Tag {
    if @stage(tag) == :in_flight and @transfer(tag) is some(transfer) {
      not @awaits_image(transfer.command.block)
    }
  }
  // A start has every block wait for an image, and only confirm ends that wait.
  claim every method except [confirm] { @awaits_first_image() == (old self).awaits_first_image() }
  // A move has its own block wait for an image, and only confirm ends that wait.
  claim every method except [confirm] {
    every block: LogicalBlock {
      @awaits_image(block)
        == ((old self).awaits_image(block)
          or (@is_lasting() and @lookup(block) != (old self).lookup(block)))
    }
  }
  // A change to the table makes a save due, and only confirm settles it.
  claim every method except [confirm] {
    @is_save_due()
      == ((old self).is_save_due() or (@is_lasting() and @spares() != (old self).spares()))
  }
  // A receipt's image has a block's latest move until the block moves again, and it has every
  // change until the table changes again.
  claim every method {
    every receipt: Receipt {
      if (old self).has_issued(receipt) {
        @has_issued(receipt)
          and @has_every_change(receipt)
            == ((old self).has_every_change(receipt) and @spares() == (old self).spares())
          and every block: LogicalBlock {
            @has_latest_move(receipt, block)
              == ((old self).has_latest_move(receipt, block)
                and @lookup(block) == (old self).lookup(block))
          }
      }
    }
  }
