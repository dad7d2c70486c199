// Where each block is, and how one that fails is moved to a spare.

part of remapper

// Returns where a block's data is now, or none if the array has no such block.
pub fn Controller.lookup(self, block: LogicalBlock) -> PhysicalBlock? {
  claim never allocates
  claim never frees
  claim never panics

  @table.lookup(block)
}

// Returns none if the array has no such block.
pub fn Controller.state(self, block: PhysicalBlock) -> BlockState? { @table.state(block) }

pub fn Controller.free_spares(self) -> Size {
  claim (result > 0) == any block: PhysicalBlock { @state(block) == :free }

  @table.free_spares()
}

// Reserves a spare for a block that has failed, and holds the block's queued commands, including
// any that come later. Get a go-ahead from start_copy, copy the data to the spare, and then commit.
//
// It takes the address that the flash reported, so that a late report about a block that's already
// retired can't cost a second spare.
pub fn Controller.begin_remap(edit self, failed: PhysicalBlock) -> Remap fails RemapError {
  spec before = old self
  claim never allocates
  claim never frees
  claim never panics
  claim succeeds == (before.state(failed) is some(:serving(_)) and before.free_spares() > 0)
  claim if fails { identical(self, before) }
  claim if fails :no_such_block { @state(failed) is none }
  claim (fails :already_retired) == (before.state(failed) == :retired)
  claim (fails :free_spare) == (before.state(failed) == :free)
  claim (fails :reserved_spare(_)) == (before.state(failed) is some(:reserved(_)))
  claim if fails :reserved_spare(named) {
    @state(named) is some(:failing(block)) and @state(failed) == :reserved(block)
  }

  claim if fails :already_remapping { @state(failed) is some(:failing(_)) }
  claim if fails :no_spare { @state(failed) is some(:serving(_)) and @free_spares() == 0 }
  claim if succeeds {
    result.failed == failed and @has_begun(result) and before.state(result.spare) == :free
  }

  claim if succeeds {
    every other: PhysicalBlock {
      if before.state(other) == :free { result.spare <= other }
    }
  }

  claim if succeeds { @has_other_states_of(before, failed, result.spare) }
  claim if succeeds { @free_spares() == before.free_spares() - 1 }
  claim identical(@queue, before.queue)

  remap = @table.begin(failed)
  if edit @ledger is some(kept) { kept.note_change() }
  take remap
}

// Whether a remap is under way in this controller. Passing any other to is_drained, start_copy,
// commit or cancel is the caller's bug, and panics.
pub fn Controller.has_begun(self, remap: Remap) -> Bool { @table.has_begun(remap) }

// Whether no command is in flight on the failed block. None can start there during the remap, so it
// stays drained.
pub fn Controller.is_drained(self, remap: Remap) -> Bool {
  require @has_begun(remap)
  claim never allocates
  claim never frees
  claim never panics
  claim terminates
  claim result == @is_quiet(remap.failed)

  not @queue.has_in_flight(remap.failed)
}

// A command in flight on a block that's being remapped. The copy can't start until it completes.
pub data Wait { failed: PhysicalBlock, tag: Tag }

// Says which remaps are waiting, with one entry for each command that they wait for, lowest tag
// first. It builds a list, so use is_drained on the dispatch path.
pub fn Controller.waiting_remaps(self) -> List<Wait> {
  claim every wait: Wait {
    result.has(wait)
      == (@stage(wait.tag) == :in_flight
        and @transfer(wait.tag)?.address == wait.failed
        and @state(wait.failed) is some(:failing(_)))
  }

  claim every i in 1..result.size { result[i - 1].tag < result[i].tag }

  var waits = List<Wait>()
  for tag in 0..Tag(@queue_depth()) {
    invariant every wait in waits { wait.tag < tag }

    if @stage(tag) == :in_flight
        and @transfer(tag) is some(transfer)
        and @table.is_remapping(transfer.command.block) {
      waits.push(Wait { failed: transfer.address, tag })
    }
  }

  waits
}

// A remap whose data is safe to copy. Only start_copy makes one. It holds the remap itself, so it
// can't serve another, or outlast its own.
pub unique type GoAhead { pub readonly remap: Remap } must finish

// The addresses to copy from and to.
pub fn GoAhead.from(self) -> PhysicalBlock { @remap.failed }
pub fn GoAhead.to(self) -> PhysicalBlock { @remap.spare }

// Gives up the go-ahead, so that the remap can be canceled.
pub fn GoAhead.into_remap(take self) -> Remap {
  claim never allocates
  claim never frees
  claim identical(result, old @remap)

  GoAhead { remap } = take self
  take remap
}

// A remap that has to wait is handed back, to ask again later or to cancel.
pub unique type CopyAnswer = go_ahead(GoAhead) | waiting(Remap)

// Asks to start copying the failed block's data to its spare. That waits for the block to drain,
// and after a first boot or a load, for an image to be confirmed. The block's commands stay held,
// whatever the answer.
pub fn Controller.start_copy(self, take remap: Remap) -> CopyAnswer {
  require @has_begun(remap)
  claim never allocates
  claim never frees
  claim never panics
  claim terminates
  claim (result is :go_ahead(_)) == (@is_quiet(old remap.failed) and not @awaits_first_image())
  claim if result is :waiting(unfinished) { identical(unfinished, old remap) }
  claim if result is :go_ahead(given) {
    identical(given.remap, old remap)
      and given.from() == old remap.failed
      and given.to() == old remap.spare
  }

  // Until the first image is confirmed, a slot that the load misread may have a block in the spare.
  if @awaits_first_image() or not @is_drained(remap) { return :waiting(take remap) }
  :go_ahead(GoAhead { remap: take remap })
}

// Retires the failed block, and redirects its queued commands to the spare. On a lasting
// controller they stay held, until an image that's saved after this is confirmed. Leave the retired
// block untouched until no save is due, since a restart may still read from it.
// allow(slow-guard): redirecting passes over the whole queue anyway
pub fn Controller.commit(edit self, take go_ahead: GoAhead) {
  // A block stays drained after its go-ahead, so the second check can fail only for a go-ahead from
  // another controller with the same number.
  require @has_begun(go_ahead.remap), @is_drained(go_ahead.remap)
  spec before = old self
  spec block = old go_ahead.remap.block
  spec failed = old go_ahead.from()
  spec spare = old go_ahead.to()
  claim never allocates
  claim never frees
  claim never panics
  claim terminates
  claim @paid() <= before.paid() + 2 * @queue_depth()
  claim @lookup(block) == spare and @state(spare) == :serving(block) and @state(failed) == :retired
  claim every tag: Tag {
    @transfer(tag)?.address != failed
      and @redirected().count_of(tag) == Int(@transfer(tag) != before.transfer(tag))
  }

  claim every other: LogicalBlock { other == block or @lookup(other) == before.lookup(other) }
  claim @has_other_states_of(before, failed, spare)
  claim @free_spares() == before.free_spares()
  claim @has_other_remaps_of(before, failed)

  remap = go_ahead.into_remap()
  @queue.redirect(remap.failed, remap.spare)
  @queue.rewind()
  if edit @ledger is some(kept) { kept.note_move(remap.spare) }
  @table.commit(take remap)
}

// The commands that the latest commit redirected, lowest tag first.
pub fn Controller.redirected(self) -> [Tag] {
  claim never allocates
  claim never frees
  claim every i in 1..result.size { result[i - 1] < result[i] }

  @queue.redirected()
}

// Keeps the failed block in service, and frees the spare. Its commands can start there, unless the
// block still awaits an image, after an earlier move of it or after a first boot or a load.
pub fn Controller.cancel(edit self, take remap: Remap) {
  require @has_begun(remap)
  claim never allocates
  claim never frees
  claim never panics
  claim @paid() <= (old self).paid() + 2 * @queue_depth()
  claim @state(old remap.failed) == :serving(old remap.block) and @state(old remap.spare) == :free
  claim @has_other_states_of(old self, old remap.failed, old remap.spare)
  claim @has_other_remaps_of(old self, old remap.failed)
  claim @free_spares() == (old self).free_spares() + 1

  @queue.rewind()
  @table.cancel(take remap)
  if edit @ledger is some(kept) { kept.note_change() }
}

// Retires a spare that has gone bad before it was used. If it failed while a block was being copied
// to it, cancel that remap, retire the spare and begin again, all before the next dispatch.
pub fn Controller.retire_spare(edit self, spare: PhysicalBlock) fails RetireError {
  claim never allocates
  claim never frees
  claim never panics
  claim succeeds == ((old self).state(spare) == :free)
  claim if fails { identical(self, old self) } else { @state(spare) == :retired }
  claim (fails :no_such_block) == ((old self).state(spare) is none)
  claim (fails :already_retired) == ((old self).state(spare) == :retired)
  claim (fails :holds_data) == ((old self).state(spare) is some(:serving(_) | :failing(_)))
  claim if fails :reserved_spare(named) {
    @state(named) is some(:failing(block)) and @state(spare) == :reserved(block)
  }

  claim every other: PhysicalBlock { other == spare or @state(other) == (old self).state(other) }
  claim if succeeds { @free_spares() == (old self).free_spares() - 1 }
  claim identical(@queue, old @queue)

  @table.retire_spare(spare)
  if edit @ledger is some(kept) { kept.note_change() }
}
