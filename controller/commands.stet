// A command's way through the controller, from being submitted until it completes.

part of remapper

pub fn Controller.queue_depth(self) -> Size { @queue.depth() }

pub fn Controller.stage(self, tag: Tag) -> Stage { @queue.stage(tag) }

// Returns a queued or in-flight command with its address, or none if the tag is idle.
pub fn Controller.transfer(self, tag: Tag) -> Transfer? { @queue.transfer(tag) }

pub type SubmitError = no_such_tag | tag_in_use | no_such_block | empty_range | range_leaves_block

SubmitError is Shown {
  fn text(self) -> Text {
    match self {
      :no_such_tag => "the tag isn't less than the queue's depth"
      :tag_in_use => "the tag's last command hasn't completed"
      :no_such_block => "the array has no such block"
      :empty_range => "the command has no pages"
      :range_leaves_block => "the command's pages run past the end of its block"
    }
  }
}

// Adds a command to the back of the queue.
pub fn Controller.submit(edit self, tag: Tag, command: Command) fails SubmitError {
  claim never allocates
  claim never frees
  claim never panics
  claim @paid() <= (old self).paid() + 2
  claim succeeds
    == (tag < @queue_depth()
      and (old self).stage(tag) == :idle
      and @lookup(command.block) is not none
      and fits_in_block(command, @geometry))
  claim if fails { identical(self, old self) }
  claim if fails :no_such_tag { tag >= @queue_depth() }
  claim if fails :tag_in_use { @stage(tag) != :idle }
  claim if fails :no_such_block { u32(command.block) >= @geometry.blocks }
  claim if fails :empty_range { command.page_count == 0 }
  claim if fails :range_leaves_block {
    command.first_page + command.page_count > @geometry.pages_per_block
  }

  claim if succeeds {
    @stage(tag) == :queued
      and @transfer(tag)?.command == command
      and @order() == (old self).order() + [tag]
      and @queue.changed_only(tag, old @queue)
  }

  if tag >= @queue_depth() { fail :no_such_tag }
  if @stage(tag) != :idle { fail :tag_in_use }
  address = @lookup(command.block) else fail :no_such_block
  if command.page_count == 0 { fail :empty_range }
  if Int(command.first_page) + command.page_count > @geometry.pages_per_block {
    fail :range_leaves_block
  }

  @queue.add(Transfer { tag, command, address })
}

pub type HurryError = no_such_tag | idle | in_flight

HurryError is Shown {
  fn text(self) -> Text {
    match self {
      :no_such_tag => "the tag isn't less than the queue's depth"
      :idle => "the tag has no command"
      :in_flight => "the tag's command is already in flight"
    }
  }
}

// Moves a queued command to the front of the queue. Any older commands for its block go with it,
// and stay ahead of it, so that it can't read stale data or be overwritten by an older write.
pub fn Controller.hurry(edit self, tag: Tag) fails HurryError {
  spec before = old self
  claim never allocates
  claim never frees
  claim never panics
  claim terminates
  claim @paid() <= before.paid() + 4 * @queue_depth()
  claim succeeds == (before.stage(tag) == :queued)
  claim if fails { identical(self, before) }
  claim (fails :no_such_tag) == (tag >= @queue_depth())
  claim if fails :idle { @stage(tag) == :idle }
  claim if fails :in_flight { @stage(tag) == :in_flight }
  claim every other: Tag {
    @stage(other) == before.stage(other) and @transfer(other) == before.transfer(other)
  }

  claim @order()
    == line.hurried(before.order(), tag, other => before.block_of(other) == before.block_of(tag))
  claim if before.order().first() == tag { @order() == before.order() }

  // A read never overtakes a write to its block, or the other way around.
  claim every block: LogicalBlock { @order_for(block) == before.order_for(block) }

  // No other block's command is left ahead of it.
  claim if @order().find(tag) is some(at) {
    every ahead in @order()[..at] { @block_of(ahead) == @block_of(tag) }
  }

  if tag >= @queue_depth() { fail :no_such_tag }
  match @stage(tag) {
    :idle => fail :idle
    :in_flight => fail :in_flight
    :queued => @queue.hurry(tag)
  }

  proof line.hurry_passes_the_others(
    before.order(),
    tag,
    other => before.block_of(other) == before.block_of(tag),
  )
  prove every block: LogicalBlock { @order_for(block) == before.order_for(block) } by {
    line.hurry_keeps_a_group_in_order(
      before.order(),
      tag,
      other => before.block_of(other) == before.block_of(tag),
      other => before.block_of(other) == block,
    )
    filter_same(
      @order(),
      other => @block_of(other) == block,
      other => before.block_of(other) == block,
    )
  }
}

// Starts the first queued command whose block isn't held, or returns none if there isn't one.
pub fn Controller.dispatch(edit self) -> Transfer? {
  spec before = old self
  claim never allocates
  claim never frees
  claim never panics
  claim terminates
  claim @paid() <= before.paid() + 1
  claim match before.order().find_where(tag => not before.is_held(tag)) {
    some(at) =>
      result == before.transfer(before.order()[at]) and @order() == before.order().without(at)
    none => result is none and @order() == before.order()
  }

  claim if result is some(started) {
    before.stage(started.tag) == :queued and @stage(started.tag) == :in_flight
  }

  claim if result is some(started) { @state(started.address) == :serving(started.command.block) }

  // A read never overtakes a write to its block, or the other way around.
  claim if result is some(started) {
    before.order().first_where(tag => before.transfer(tag)?.command.block == started.command.block)
      == started.tag
  }

  claim every tag: Tag {
    @transfer(tag) == before.transfer(tag)
      and (result?.tag == tag or @stage(tag) == before.stage(tag))
  }

  @queue.start_next(block => holds(@table, @ledger, block))
}

// Whether a block's commands have to wait.
fn holds(table: RemapTable, ledger: Ledger?, block: LogicalBlock) -> Bool {
  table.is_remapping(block) or holds_for_image(table, ledger, block)
}

// Works out what the claims call awaits_image.
fn holds_for_image(table: RemapTable, ledger: Ledger?, block: LogicalBlock) -> Bool {
  // awaits_image_anywhere is nearly always false, and saves dispatch a lookup.
  ledger is some(kept)
    and kept.awaits_image_anywhere()
    and table.lookup(block) is some(place)
    and kept.awaits_image_at(place)
}

pub data NotInFlight { tag: Tag }

NotInFlight is Shown {
  fn text(self) -> Text { "no command with the tag {@tag} is in flight" }
}

// Records that a transfer has ended, which frees its tag.
pub fn Controller.complete(edit self, tag: Tag) fails NotInFlight {
  claim never allocates
  claim never frees
  claim never panics
  claim succeeds == ((old self).stage(tag) == :in_flight)
  claim if fails { identical(self, old self) } else { @stage(tag) == :idle }
  claim if fails NotInFlight { tag: named } { named == tag }
  claim @order() == (old self).order() and @queue.changed_only(tag, old @queue)

  if @stage(tag) != :in_flight { fail NotInFlight { tag } }
  @queue.finish(tag)
}
