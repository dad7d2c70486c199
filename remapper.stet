// Updates a flash bad-block remap table while commands are queued.

pub module

must only panic explicitly

import ./blocks
import ./image
import ./ledger { Ledger }
import ./line
import ./queue { Queue }
import ./remap_table { RemapTable }

pub type LogicalBlock = blocks.LogicalBlock
pub type PhysicalBlock = blocks.PhysicalBlock
pub type Geometry = blocks.Geometry
pub type Tag = line.Tag
pub type Operation = queue.Operation
pub type Command = queue.Command
pub type Transfer = queue.Transfer
pub type Stage = queue.Stage
pub type BlockState = remap_table.BlockState
pub type Remap = remap_table.Remap
pub type RemapError = remap_table.RemapError
pub type RetireError = remap_table.RetireError
pub type FirstBootError = remap_table.FirstBootError
pub type Receipt = ledger.Receipt
pub type Unsound = image.Unsound
pub type NoSoundImage = image.NoSoundImage

// A remap whose data is safe to copy. Only start_copy makes one. It holds the remap itself, so it
// can't serve another, or outlast its own.
pub unique type GoAhead { pub readonly remap: Remap } must finish

// The addresses to copy from and to.
pub fn GoAhead.from(self) -> PhysicalBlock { @remap.failed }
pub fn GoAhead.to(self) -> PhysicalBlock { @remap.spare }

// Gives up the go-ahead, so that the remap can be canceled.
pub fn GoAhead.into_remap(take self) -> Remap {
  claim never allocates
  claim never frees
  claim identical(result, old @remap)

  GoAhead { remap } = take self
  take remap
}

// A remap that has to wait is handed back, to ask again later or to cancel.
pub unique type CopyAnswer = go_ahead(GoAhead) | waiting(Remap)

// A command in flight on a block that's being remapped. The copy can't start until it completes.
pub data Wait { failed: PhysicalBlock, tag: Tag }

pub type SubmitError = no_such_tag | tag_in_use | no_such_block | empty_range | range_leaves_block

SubmitError is Shown {
  fn text(self) -> Text {
    match self {
      :no_such_tag => "the tag isn't less than the queue's depth"
      :tag_in_use => "the tag's last command hasn't completed"
      :no_such_block => "the array has no such block"
      :empty_range => "the command has no pages"
      :range_leaves_block => "the command's pages run past the end of its block"
    }
  }
}

pub type HurryError = no_such_tag | idle | in_flight

HurryError is Shown {
  fn text(self) -> Text {
    match self {
      :no_such_tag => "the tag isn't less than the queue's depth"
      :idle => "the tag has no command"
      :in_flight => "the tag's command is already in flight"
    }
  }
}

pub data NotInFlight { tag: Tag }

NotInFlight is Shown {
  fn text(self) -> Text { "no command with the tag {@tag} is in flight" }
}

// A buffer that's too short has the size that's needed.
pub type SaveError = not_lasting | buffer_too_short(Size)

SaveError is Shown {
  fn text(self) -> Text {
    match self {
      :not_lasting => "the controller keeps its table only in memory"
      :buffer_too_short(needed) => "the buffer is shorter than the image's {needed} bytes"
    }
  }
}

// It can't be copied, since a copy could end one of its remaps and leave that block held for good.
pub unique type Controller {
  pub readonly geometry: Geometry,
  pub readonly number: u32,
  table: RemapTable,
  queue: Queue,
  // Only a lasting controller has one.
  ledger: Ledger?,
}
  claim @table.id == @number and @table.is_for(@geometry)
  claim if @ledger is some(kept) { kept.is_for(@geometry) }
  claim every block: LogicalBlock {
    (@lookup(block) is not none) == (u32(block) < @geometry.blocks)
  }
  // Every command, queued or in flight, addresses the place where its block is now.
  claim every tag: Tag {
    if @queue.transfer(tag) is some(transfer) {
      @table.lookup(transfer.command.block) == transfer.address
        and fits_in_block(transfer.command, @geometry)
    }
  }
  // Dispatch passes over a command only while its block is held.
  claim every tag in @queue.skipped() {
    @queue.transfer(tag) is some(transfer) and holds(@table, @ledger, transfer.command.block)
  }
  // No command runs, and so no write completes, in a place that a power cut could undo.
  claim every tag: Tag {
    if @stage(tag) == :in_flight and @transfer(tag) is some(transfer) {
      not @awaits_image(transfer.command.block)
    }
  }
  // A move starts a wait for an image, and a change makes a save due. Only confirm ends either.
  claim every method except [confirm] {
    every block: LogicalBlock {
      @awaits_image(block)
        == ((old self).awaits_image(block)
          or (@is_lasting() and @lookup(block) != (old self).lookup(block)))
    }
  }
  claim every method except [confirm] {
    @is_save_due()
      == ((old self).is_save_due() or (@is_lasting() and @spares() != (old self).spares()))
  }
  claim every method except [confirm] { @awaits_first_image() == (old self).awaits_first_image() }
  // An image has a block's latest move until the block moves again, and every change until the
  // next.
  claim every method {
    every receipt: Receipt {
      if (old self).has_issued(receipt) {
        @has_issued(receipt)
          and @has_every_change(receipt)
            == ((old self).has_every_change(receipt) and @spares() == (old self).spares())
          and every block: LogicalBlock {
            @has_latest_move(receipt, block)
              == ((old self).has_latest_move(receipt, block)
                and @lookup(block) == (old self).lookup(block))
          }
      }
    }
  }
  claim every method {
    @is_lasting() == (old self).is_lasting() and @boot() == (old self).boot()
  }
  // A transfer that has started stays as it is until it completes.
  claim every method except [complete] {
    every tag: Tag {
      if (old self).stage(tag) == :in_flight {
        @stage(tag) == :in_flight and @transfer(tag) == (old self).transfer(tag)
      }
    }
  }
  // Nothing starts on a block whose data is being moved.
  claim every method {
    every tag: Tag {
      if (old self).stage(tag) != :in_flight and @stage(tag) == :in_flight {
        @transfer(tag) is some(started) and @state(started.address) is some(:serving(_))
      }
    }
  }
  // No other call adds, drops, changes or reorders a command.
  claim every method except [submit, hurry, dispatch, complete] { @has_same_commands_as(old self) }
  claim every method {
    @geometry == old @geometry
      and @number == old @number
      and @queue_depth() == (old self).queue_depth()
  }
  // A retired block never comes back, as a spare or as anything else.
  claim every method {
    every block: PhysicalBlock {
      if (old self).state(block) == :retired { @state(block) == :retired }
    }
  }
  // Commands come and go without any effect on the table.
  claim every method except [begin_remap, commit, cancel, retire_spare] {
    identical(@table, old @table)
  }
  // Only a commit moves a block.
  claim every method except [commit] {
    every block: LogicalBlock { @lookup(block) == (old self).lookup(block) }
  }
  // The report stands until the next commit.
  claim every method except [commit] { @redirected() == (old self).redirected() }
  // No other call works on the line, or leaves work for a later one.
  claim every method except [submit, hurry, dispatch, commit, cancel, confirm] {
    @paid() <= (old self).paid()
  }
  // Only a commit or a cancel ends a remap.
  claim every method except [commit, cancel] {
    every block: PhysicalBlock {
      if (old self).state(block) is some(:failing(_) | :reserved(_)) {
        @state(block) == (old self).state(block)
      }
    }
  }
  // So the check of a remap never fails for one that's under way here.
  claim every method except [commit, cancel] {
    every remap: Remap {
      if (old self).has_begun(remap) { @has_begun(remap) }
    }
  }
  // Nothing runs on a failed block from its go-ahead until its remap ends.
  claim every method {
    every remap: Remap {
      if (old self).has_begun(remap) and (old self).is_quiet(remap.failed) {
        @is_quiet(remap.failed)
      }
    }
  }

spec fn fits_in_block(command: Command, geometry: Geometry) -> Bool {
  command.first_page < command.first_page + command.page_count <= geometry.pages_per_block
}

// Whether a block's commands have to wait.
fn holds(table: RemapTable, history: Ledger?, block: LogicalBlock) -> Bool {
  table.is_remapping(block) or has_unconfirmed_move(table, history, block)
}

fn has_unconfirmed_move(table: RemapTable, history: Ledger?, block: LogicalBlock) -> Bool {
  // The first test is nearly always false, and saves dispatch a lookup.
  history is some(kept)
    and kept.has_unconfirmed_move()
    and table.lookup(block) is some(place)
    and kept.is_unconfirmed(place)
}

// Makes a controller whose table is kept only in memory, and allocates all that it will need. Give
// each controller its own number, since nothing else tells its remaps from those of another with
// the same geometry.
pub fn Controller.new(geometry: Geometry, queue_depth: u32, number: u32) -> Controller
    uses nothing {
  claim every block: LogicalBlock {
    result.lookup(block)
      == if u32(block) < geometry.blocks { PhysicalBlock(u32(block)) } else { none }
  }

  claim every home in 0..geometry.blocks {
    result.state(PhysicalBlock(home)) == :serving(LogicalBlock(home))
  }

  claim every block: PhysicalBlock {
    if u32(block) >= geometry.blocks {
      result.state(block)
        == if Int(block) < Int(geometry.blocks) + geometry.spares { :free } else { none }
    }
  }

  claim result.geometry == geometry and result.number == number
  claim result.free_spares() == geometry.spares and result.queue_depth() == queue_depth
  claim every tag: Tag { result.stage(tag) == :idle }
  claim result.redirected() == [] and result.paid() == 0
  claim not result.is_lasting() and not result.awaits_first_image()

  Controller {
    geometry,
    number,
    table: RemapTable.new(geometry, number),
    queue: Queue.new(queue_depth),
    ledger: none,
  }
}

// Makes a lasting controller for a new array, whose bad blocks may be listed in any order. No
// command starts, and no go-ahead is given, until an image is confirmed.
pub fn Controller.first_boot(
  geometry: Geometry,
  queue_depth: u32,
  number: u32,
  bad_blocks: [PhysicalBlock],
) -> Controller fails FirstBootError uses nothing {
  spec end = Int(geometry.blocks) + geometry.spares
  spec count = bad_blocks.sorted().deduped().size
  claim never panics
  claim (fails :no_such_block(_)) == any block in bad_blocks { Int(block) >= end }
  claim if fails :no_such_block(named) {
    bad_blocks.has(named)
      and Int(named) >= end
      and every block in bad_blocks { Int(block) < end or named <= block }
  }

  claim if fails :too_few_spares(missing) { missing > 0 and missing == count - geometry.spares }
  claim if succeeds {
    every block: PhysicalBlock {
      (result.state(block) == :retired) == bad_blocks.has(block)
        and result.state(block) is not some(:failing(_))
    }
  }

  claim if succeeds { result.table.is_filled_in_order() }
  claim if succeeds {
    result.geometry == geometry
      and result.number == number
      and result.queue_depth() == queue_depth
      and result.order() == []
      and result.is_save_due()
      and result.awaits_first_image()
      and every block in 0..geometry.blocks { result.awaits_image(LogicalBlock(block)) }
  }

  bad = remap_table.check_bad_blocks(bad_blocks, geometry)
  Controller {
    geometry,
    number,
    table: RemapTable.without(bad, geometry, number),
    queue: Queue.new(queue_depth),
    ledger: Ledger.new(geometry, boot: 0),
  }
}

pub unique type Loaded {
  pub controller: Controller,
  // The position of the image that was taken. Store the next one over some other.
  pub taken: Size,
  // Why each image is unsound, or none if it's sound, in the order that they were given.
  pub reasons: List<Unsound?>,
  // The remaps that were open, lowest failed block first. Each has to be committed or canceled.
  pub remaps: List<Remap>,
}

// Makes a lasting controller from the newest sound image, or the first of equals. Pass every image
// that's stored, with no store under way, and a number that no earlier start had. No command
// starts, and no go-ahead is given, until a new image is confirmed.
pub fn Controller.load(geometry: Geometry, queue_depth: u32, number: u32, images: [[u8]]) -> Loaded
    fails NoSoundImage uses nothing {
  claim never panics
  claim terminates
  claim fails == every bytes in images { image.refusal(bytes, geometry) is not none }
  claim if fails NoSoundImage { reasons } {
    reasons.size == images.size
      and every position, bytes in images { image.refusal(bytes, geometry) == reasons[position] }
  }

  claim if succeeds {
    image.is_newest(images, geometry, result.taken)
      and result.controller.is_saved_in(images[result.taken])
  }

  claim if succeeds {
    result.reasons.size == images.size and every position, bytes in images {
      image.refusal(bytes, geometry) == result.reasons[position]
    }
  }

  claim if succeeds {
    made = result.controller
    made.geometry == geometry
      and made.number == number
      and made.queue_depth() == queue_depth
      and made.order() == []
      and made.boot() == image.version_of(images[result.taken]).next_boot()
      and made.is_save_due()
      and made.awaits_first_image()
      and every block in 0..geometry.blocks { made.awaits_image(LogicalBlock(block)) }
  }

  // Each open remap is handed back once.
  claim if succeeds {
    every remap in result.remaps { result.controller.has_begun(remap) }
  }

  claim if succeeds {
    every i in 1..result.remaps.size { result.remaps[i - 1].failed < result.remaps[i].failed }
  }

  claim if succeeds {
    every block: PhysicalBlock {
      if result.controller.state(block) is some(:failing(_)) {
        any remap in result.remaps { remap.failed == block }
      }
    }
  }

  image.Newest { position: taken, contents, reasons } = image.read_newest(images, geometry)
  restored = RemapTable.restore(contents.spares, geometry.blocks, number)
  remaps = restored.reopen_remaps()
  controller = Controller {
    geometry,
    number,
    table: restored,
    queue: Queue.new(queue_depth),
    ledger: Ledger.new(geometry, contents.version.next_boot()),
  }

  Loaded { controller, taken, reasons, remaps: take remaps }
}

pub fn Controller.queue_depth(self) -> Size { @queue.depth() }

// Returns where a block's data is now, or none if the array has no such block.
pub fn Controller.lookup(self, block: LogicalBlock) -> PhysicalBlock? {
  claim never allocates
  claim never frees
  claim never panics

  @table.lookup(block)
}

// Returns none if the array has no such block.
pub fn Controller.state(self, block: PhysicalBlock) -> BlockState? { @table.state(block) }

pub fn Controller.free_spares(self) -> Size {
  claim (result > 0) == any block: PhysicalBlock { @state(block) == :free }

  @table.free_spares()
}

pub fn Controller.stage(self, tag: Tag) -> Stage { @queue.stage(tag) }

// Returns a queued or in-flight command with its address, or none if the tag is idle.
pub fn Controller.transfer(self, tag: Tag) -> Transfer? { @queue.transfer(tag) }

// Adds a command to the back of the queue.
pub fn Controller.submit(edit self, tag: Tag, command: Command) fails SubmitError {
  claim never allocates
  claim never frees
  claim never panics
  claim @paid() <= (old self).paid() + 2
  claim succeeds
    == (tag < @queue_depth()
      and (old self).stage(tag) == :idle
      and @lookup(command.block) is not none
      and fits_in_block(command, @geometry))
  claim if fails { identical(self, old self) }
  claim if fails :no_such_tag { tag >= @queue_depth() }
  claim if fails :tag_in_use { @stage(tag) != :idle }
  claim if fails :no_such_block { u32(command.block) >= @geometry.blocks }
  claim if fails :empty_range { command.page_count == 0 }
  claim if fails :range_leaves_block {
    command.first_page + command.page_count > @geometry.pages_per_block
  }

  claim if succeeds {
    @stage(tag) == :queued
      and @transfer(tag)?.command == command
      and @order() == (old self).order() + [tag]
      and @queue.changed_only(tag, old @queue)
  }

  if tag >= @queue_depth() { fail :no_such_tag }
  if @stage(tag) != :idle { fail :tag_in_use }
  address = @lookup(command.block) else fail :no_such_block
  if command.page_count == 0 { fail :empty_range }
  if Int(command.first_page) + command.page_count > @geometry.pages_per_block {
    fail :range_leaves_block
  }

  @queue.add(Transfer { tag, command, address })
}

// Moves a queued command to the front of the queue. Any older commands for its block go with it,
// and stay ahead of it, so that it can't read stale data or be overwritten by an older write.
pub fn Controller.hurry(edit self, tag: Tag) fails HurryError {
  spec before = old self
  claim never allocates
  claim never frees
  claim never panics
  claim terminates
  claim @paid() <= before.paid() + 4 * @queue_depth()
  claim succeeds == (before.stage(tag) == :queued)
  claim if fails { identical(self, before) }
  claim (fails :no_such_tag) == (tag >= @queue_depth())
  claim if fails :idle { @stage(tag) == :idle }
  claim if fails :in_flight { @stage(tag) == :in_flight }
  claim every other: Tag {
    @stage(other) == before.stage(other) and @transfer(other) == before.transfer(other)
  }

  claim @order()
    == line.hurried(before.order(), tag, other => before.block_of(other) == before.block_of(tag))
  claim if before.order().first() == tag { @order() == before.order() }

  // A read never overtakes a write to its block, or the other way around.
  claim every block: LogicalBlock { @order_for(block) == before.order_for(block) }

  // No other block's command is left ahead of it.
  claim if @order().find(tag) is some(at) {
    every ahead in @order()[..at] { @block_of(ahead) == @block_of(tag) }
  }

  if tag >= @queue_depth() { fail :no_such_tag }
  match @stage(tag) {
    :idle => fail :idle
    :in_flight => fail :in_flight
    :queued => @queue.hurry(tag)
  }

  proof line.hurry_passes_the_others(
    before.order(),
    tag,
    other => before.block_of(other) == before.block_of(tag),
  )
  prove every block: LogicalBlock { @order_for(block) == before.order_for(block) } by {
    line.hurry_keeps_a_group_in_order(
      before.order(),
      tag,
      other => before.block_of(other) == before.block_of(tag),
      other => before.block_of(other) == block,
    )
    filter_same(
      @order(),
      other => @block_of(other) == block,
      other => before.block_of(other) == block,
    )
  }
}

// Starts the first queued command whose block isn't held, or returns none if there isn't one.
pub fn Controller.dispatch(edit self) -> Transfer? {
  spec before = old self
  claim never allocates
  claim never frees
  claim never panics
  claim terminates
  claim @paid() <= before.paid() + 1
  claim match before.order().find_where(tag => not before.is_held(tag)) {
    some(at) =>
      result == before.transfer(before.order()[at]) and @order() == before.order().without(at)
    none => result is none and @order() == before.order()
  }

  claim if result is some(started) {
    before.stage(started.tag) == :queued and @stage(started.tag) == :in_flight
  }

  claim if result is some(started) { @state(started.address) == :serving(started.command.block) }

  // A read never overtakes a write to its block, or the other way around.
  claim if result is some(started) {
    before.order().first_where(tag => before.transfer(tag)?.command.block == started.command.block)
      == started.tag
  }

  claim every tag: Tag {
    @transfer(tag) == before.transfer(tag)
      and (result?.tag == tag or @stage(tag) == before.stage(tag))
  }

  @queue.start_next(block => holds(@table, @ledger, block))
}

// Records that a transfer has ended, which frees its tag.
pub fn Controller.complete(edit self, tag: Tag) fails NotInFlight {
  claim never allocates
  claim never frees
  claim never panics
  claim succeeds == ((old self).stage(tag) == :in_flight)
  claim if fails { identical(self, old self) } else { @stage(tag) == :idle }
  claim if fails NotInFlight { tag: named } { named == tag }
  claim @order() == (old self).order() and @queue.changed_only(tag, old @queue)

  if @stage(tag) != :in_flight { fail NotInFlight { tag } }
  @queue.finish(tag)
}

// Reserves a spare for a block that has failed, and holds the block's queued commands, including
// any that come later. Get a go-ahead from start_copy, copy the data to the spare, and then commit.
//
// It takes the address that the flash reported, so that a late report about a block that's already
// retired can't cost a second spare.
pub fn Controller.begin_remap(edit self, failed: PhysicalBlock) -> Remap fails RemapError {
  spec before = old self
  claim never allocates
  claim never frees
  claim never panics
  claim succeeds == (before.state(failed) is some(:serving(_)) and before.free_spares() > 0)
  claim if fails { identical(self, before) }
  claim if fails :no_such_block { @state(failed) is none }
  claim (fails :already_retired) == (before.state(failed) == :retired)
  claim (fails :free_spare) == (before.state(failed) == :free)
  claim (fails :reserved_spare(_)) == (before.state(failed) is some(:reserved(_)))
  claim if fails :reserved_spare(named) {
    @state(named) is some(:failing(block)) and @state(failed) == :reserved(block)
  }

  claim if fails :already_remapping { @state(failed) is some(:failing(_)) }
  claim if fails :no_spare { @state(failed) is some(:serving(_)) and @free_spares() == 0 }
  claim if succeeds {
    result.failed == failed and @has_begun(result) and before.state(result.spare) == :free
  }

  claim if succeeds {
    every other: PhysicalBlock {
      if before.state(other) == :free { result.spare <= other }
    }
  }

  claim if succeeds { @has_other_states_of(before, failed, result.spare) }
  claim if succeeds { @free_spares() == before.free_spares() - 1 }
  claim identical(@queue, before.queue)

  remap = @table.begin(failed)
  if edit @ledger is some(kept) { kept.note_change() }
  take remap
}

// Whether a remap is under way in this controller. Passing any other to is_drained, start_copy,
// commit or cancel is the caller's bug, and panics.
pub fn Controller.has_begun(self, remap: Remap) -> Bool { @table.has_begun(remap) }

// Whether no command is in flight on the failed block. None can start there during the remap, so it
// stays drained.
pub fn Controller.is_drained(self, remap: Remap) -> Bool {
  require @has_begun(remap)
  claim never allocates
  claim never frees
  claim never panics
  claim terminates
  claim result == @is_quiet(remap.failed)

  not @queue.has_in_flight(remap.failed)
}

// Whether this is a lasting controller that has had no image confirmed since it started. A slot
// that the load misread may still have a block in any of its spares.
fn Controller.awaits_first_image(self) -> Bool {
  @ledger is some(kept) and not kept.has_confirmed_image()
}

// Asks to start copying the failed block's data to its spare. That waits for the block to drain,
// and after a first boot or a load, for an image to be confirmed. The block's commands stay held,
// whatever the answer.
pub fn Controller.start_copy(self, take remap: Remap) -> CopyAnswer {
  require @has_begun(remap)
  claim never allocates
  claim never frees
  claim never panics
  claim terminates
  claim (result is :go_ahead(_)) == (@is_quiet(old remap.failed) and not @awaits_first_image())
  claim if result is :waiting(unfinished) { identical(unfinished, old remap) }
  claim if result is :go_ahead(given) {
    identical(given.remap, old remap)
      and given.from() == old remap.failed
      and given.to() == old remap.spare
  }

  if @awaits_first_image() or not @is_drained(remap) { return :waiting(take remap) }
  :go_ahead(GoAhead { remap: take remap })
}

// Says which remaps are waiting, with one entry for each command that they wait for, lowest tag
// first. It builds a list, so use is_drained on the dispatch path.
pub fn Controller.waiting_remaps(self) -> List<Wait> {
  claim every wait: Wait {
    result.has(wait)
      == (@stage(wait.tag) == :in_flight
        and @transfer(wait.tag)?.address == wait.failed
        and @state(wait.failed) is some(:failing(_)))
  }

  claim every i in 1..result.size { result[i - 1].tag < result[i].tag }

  var waits = List<Wait>()
  for tag in 0..Tag(@queue_depth()) {
    invariant every wait in waits { wait.tag < tag }

    if @stage(tag) == :in_flight
        and @transfer(tag) is some(transfer)
        and @table.is_remapping(transfer.command.block) {
      waits.push(Wait { failed: transfer.address, tag })
    }
  }

  waits
}

// Retires the failed block, and redirects its queued commands to the spare. On a lasting
// controller they stay held, until an image that's saved after this is confirmed. Leave the retired
// block untouched until no save is due, since a restart may still read from it.
// allow(slow-guard): redirecting passes over the whole queue anyway
pub fn Controller.commit(edit self, take go_ahead: GoAhead) {
  // A block stays drained after its go-ahead, so the second check can fail only for a go-ahead from
  // another controller with the same number.
  require @has_begun(go_ahead.remap), @is_drained(go_ahead.remap)
  spec before = old self
  spec block = old go_ahead.remap.block
  spec failed = old go_ahead.from()
  spec spare = old go_ahead.to()
  claim never allocates
  claim never frees
  claim never panics
  claim terminates
  claim @paid() <= before.paid() + 2 * @queue_depth()
  claim @lookup(block) == spare and @state(spare) == :serving(block) and @state(failed) == :retired
  claim every tag: Tag {
    @transfer(tag)?.address != failed
      and @redirected().count_of(tag) == Int(@transfer(tag) != before.transfer(tag))
  }

  claim every other: LogicalBlock { other == block or @lookup(other) == before.lookup(other) }
  claim @has_other_states_of(before, failed, spare) and @has_same_commands_as(before)
  claim @free_spares() == before.free_spares()
  claim @has_other_remaps_of(before, failed)

  remap = go_ahead.into_remap()
  @queue.redirect(remap.failed, remap.spare)
  @queue.rewind()
  if edit @ledger is some(kept) { kept.note_move(remap.spare) }
  @table.commit(take remap)
}

// The commands that the latest commit redirected, lowest tag first.
pub fn Controller.redirected(self) -> [Tag] {
  claim never allocates
  claim never frees
  claim every i in 1..result.size { result[i - 1] < result[i] }

  @queue.redirected()
}

// Keeps the failed block in service, and frees the spare. Its commands can start there, unless an
// earlier move of the block is still unconfirmed.
pub fn Controller.cancel(edit self, take remap: Remap) {
  require @has_begun(remap)
  claim never allocates
  claim never frees
  claim never panics
  claim @paid() <= (old self).paid() + 2 * @queue_depth()
  claim @state(old remap.failed) == :serving(old remap.block) and @state(old remap.spare) == :free
  claim @has_other_states_of(old self, old remap.failed, old remap.spare)
  claim @has_same_commands_as(old self) and @has_other_remaps_of(old self, old remap.failed)
  claim @free_spares() == (old self).free_spares() + 1

  @queue.rewind()
  @table.cancel(take remap)
  if edit @ledger is some(kept) { kept.note_change() }
}

// Retires a spare that has gone bad before it was used. If it failed while a block was being copied
// to it, cancel that remap, retire the spare and begin again, all before the next dispatch.
pub fn Controller.retire_spare(edit self, spare: PhysicalBlock) fails RetireError {
  claim never allocates
  claim never frees
  claim never panics
  claim succeeds == ((old self).state(spare) == :free)
  claim if fails { identical(self, old self) } else { @state(spare) == :retired }
  claim (fails :no_such_block) == ((old self).state(spare) is none)
  claim (fails :already_retired) == ((old self).state(spare) == :retired)
  claim (fails :holds_data) == ((old self).state(spare) is some(:serving(_) | :failing(_)))
  claim if fails :reserved_spare(named) {
    @state(named) is some(:failing(block)) and @state(spare) == :reserved(block)
  }

  claim every other: PhysicalBlock { other == spare or @state(other) == (old self).state(other) }
  claim if succeeds { @free_spares() == (old self).free_spares() - 1 }
  claim identical(@queue, old @queue)

  @table.retire_spare(spare)
  if edit @ledger is some(kept) { kept.note_change() }
}

// The number of bytes that save writes.
pub fn image_size(geometry: Geometry) -> Size {
  claim result == 40 + 8 * geometry.spares

  image.size(geometry)
}

// Whether the table has changed since the newest confirmed image was saved, or none has been
// confirmed since this controller started.
pub fn Controller.is_save_due(self) -> Bool { @ledger is some(kept) and kept.is_save_due() }

// Writes an image of the table to the start of the buffer. Store it, and then confirm the receipt.
pub fn Controller.save(edit self, edit buffer: [u8]) -> Receipt fails SaveError {
  claim never allocates
  claim never frees
  claim never panics except [ledger.out_of_revisions]
  claim succeeds == (@is_lasting() and buffer.size >= image_size(@geometry))
  claim if fails { identical(self, old self) and buffer == old buffer }
  claim if fails :not_lasting { not @is_lasting() }
  claim if fails :buffer_too_short(needed) {
    buffer.size < needed and needed == image_size(@geometry)
  }

  claim if succeeds {
    @is_saved_in(buffer)
      and @version() == image.version_of(buffer)
      and @has_issued(result)
      and @has_every_change(result)
  }

  claim every at in image_size(@geometry)..buffer.size { buffer[at] == (old buffer)[at] }
  claim if succeeds {
    every block: LogicalBlock {
      @has_latest_move(result, block) == (@lookup(block) is not none)
    }
  }

  claim identical(@queue, old @queue)

  edit kept = @ledger else fail :not_lasting
  if buffer.size < image_size(@geometry) { fail :buffer_too_short(image_size(@geometry)) }
  image.write(edit buffer, @geometry, kept.version(), @table.spares)
  kept.note_save(@number)
}

// Records that the receipt's image is safely stored, which releases the blocks whose latest moves
// are in it. A receipt from a controller with another number is the caller's bug, and panics.
pub fn Controller.confirm(edit self, receipt: Receipt) {
  require receipt.number == @number
  claim never allocates
  claim never frees
  claim never panics
  claim every block: LogicalBlock {
    @awaits_image(block)
      == ((old self).awaits_image(block)
        and not (@has_issued(receipt) and @has_latest_move(receipt, block)))
  }

  claim @is_save_due()
    == ((old self).is_save_due() and not (@has_issued(receipt) and @has_every_change(receipt)))
  claim @awaits_first_image() == ((old self).awaits_first_image() and not @has_issued(receipt))
  claim @paid() <= (old self).paid() + 2 * @queue_depth()

  // A rewind has dispatch look at every held command again, so it's only for a confirmed move.
  if edit @ledger is some(kept) and kept.confirm(receipt) { @queue.rewind() }
}

// The tags of the queued commands, from front to back. That's oldest first, unless one was hurried.
pub spec fn Controller.order(self) -> [Tag] { @queue.order() }

// The tags of one block's queued commands, in the order that they'll start.
pub spec fn Controller.order_for(self, block: LogicalBlock) -> [Tag] {
  @order().filter(tag => @block_of(tag) == block)
}

// The block that a command is for, or none if the tag is idle.
pub spec fn Controller.block_of(self, tag: Tag) -> LogicalBlock? { @queue.block_of(tag) }

// The steps that the calls so far have paid for, where a step adds, removes, skips or moves one
// queued command. It's never less than the steps that they've taken, so a limit on what a call adds
// to it is an amortized limit on that call's work.
pub spec fn Controller.paid(self) -> Int {
  claim result >= @queue.steps()

  @queue.paid()
}

// Whether a command addresses a block that's being remapped, or that waits for an image.
pub spec fn Controller.is_held(self, tag: Tag) -> Bool {
  @transfer(tag) is some(transfer)
    and (@state(transfer.address) is some(:failing(_)) or @awaits_image(transfer.command.block))
}

// Whether no image that this controller has had confirmed has the block where it is now, if it's a
// lasting one.
pub spec fn Controller.awaits_image(self, block: LogicalBlock) -> Bool {
  @ledger is some(kept) and @lookup(block) is some(place) and kept.is_unconfirmed(place)
}

pub spec fn Controller.is_lasting(self) -> Bool { @ledger is not none }

// The version that an image would have if it were saved now, on a lasting controller.
spec fn Controller.version(self) -> image.Version? { (try @ledger).version() }
spec fn Controller.boot(self) -> u64? { @version()?.boot }

// What each spare is used for, which settles the whole table.
spec fn Controller.spares(self) -> [remap_table.Spare] { @table.spares }

// Whether the bytes start with an image of the table as it is now.
pub spec fn Controller.is_saved_in(self, bytes: [u8]) -> Bool {
  @is_lasting() and image.describes(bytes, @geometry, @spares())
}

// Whether a receipt is one that this controller could have given, since it last started.
pub spec fn Controller.has_issued(self, receipt: Receipt) -> Bool {
  receipt.number == @number and @ledger is some(kept) and kept.has_issued(receipt)
}

// Whether the table hasn't changed since the receipt's image was saved.
pub spec fn Controller.has_every_change(self, receipt: Receipt) -> Bool {
  @ledger is some(kept) and kept.has_every_change(receipt)
}

// Whether a block hasn't moved since the receipt's image was saved.
pub spec fn Controller.has_latest_move(self, receipt: Receipt, block: LogicalBlock) -> Bool {
  @ledger is some(kept) and @lookup(block) is some(place) and kept.has_move_to(receipt, place)
}

// Whether no command is in flight on a block.
pub spec fn Controller.is_quiet(self, block: PhysicalBlock) -> Bool {
  every tag: Tag {
    if @stage(tag) == :in_flight { @transfer(tag)?.address != block }
  }
}

// Whether nothing that the host can see has changed. The addresses may have.
spec fn Controller.has_same_commands_as(self, before: Controller) -> Bool {
  @order() == before.order() and every tag: Tag {
    @stage(tag) == before.stage(tag) and @transfer(tag)?.command == before.transfer(tag)?.command
  }
}

spec fn Controller.has_other_states_of(
  self,
  before: Controller,
  failed: PhysicalBlock,
  spare: PhysicalBlock,
) -> Bool {
  every other: PhysicalBlock {
    other == failed or other == spare or @state(other) == before.state(other)
  }
}

// Whether every remap that was under way still is, apart from that of one block.
spec fn Controller.has_other_remaps_of(self, before: Controller, failed: PhysicalBlock) -> Bool {
  every other: Remap {
    if before.has_begun(other) and other.failed != failed { @has_begun(other) }
  }
}
