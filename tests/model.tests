// Compares the controller with a slow model, which is written from the spec and redirects nothing:
// it looks a command's block up when the command starts.

import remapper {
  Command, Controller, Geometry, HurryError, Loaded, LogicalBlock, PhysicalBlock, Receipt,
  RemapError, RetireError, Tag, Transfer, Wait,
}
import ./helpers { Image, OpenRemap, begin, commit, save, submit }

const blocks: u32 = 2
const spares: u32 = 3
const queue_depth: u32 = 4
const geometry = Geometry { blocks, spares, pages_per_block: 2 }

data Pending { tag: Tag, command: Command }
data Move { block: LogicalBlock, failed: PhysicalBlock, spare: PhysicalBlock }

type Model {
  moved: Map<LogicalBlock, PhysicalBlock> = Map(),
  free: List<PhysicalBlock> = List.filled_by(spares, i => PhysicalBlock(u32(blocks + i))),
  retired: List<PhysicalBlock> = [],
  moves: List<Move> = [],
  pending: List<Pending> = [],
  started: List<Transfer> = [],
  redirected: List<Tag> = [],
  is_lasting: Bool = false,
  changes: Int = 0,
  // The count of changes in each confirmed image, and every place that one has a block in.
  confirmed: List<Int> = [],
  confirmed_places: List<(LogicalBlock, PhysicalBlock)> = [],
}

fn Model.first_boot(listed: [PhysicalBlock]) -> Model {
  var model = Model { is_lasting: true }
  for block in listed { _ = model.retire_spare(block) }
  for home in PhysicalBlock(0)..PhysicalBlock(blocks) {
    if listed.has(home) and model.begin(home) is not none { model.commit(0) }
  }

  model
}

fn Model.confirm(edit self, saved: Model) {
  @confirmed.push(saved.changes)
  for block in LogicalBlock(0)..LogicalBlock(blocks) {
    @confirmed_places.push((block, saved.lookup(block)))
  }
}

// What a load gives, of an image that was saved now. A load counts as a change, and nothing that
// was confirmed before it counts after it.
fn Model.restarted(self) -> Model {
  Model {
    ..self,
    moves: @moves.sorted_by(move => move.failed),
    pending: [],
    started: [],
    redirected: [],
    changes: @changes + 1,
    confirmed: [],
    confirmed_places: [],
  }
}

fn Model.is_held(self, block: LogicalBlock) -> Bool {
  @is_moving(block) or (@is_lasting and not @confirmed_places.has((block, @lookup(block))))
}

fn Model.lookup(self, block: LogicalBlock) -> PhysicalBlock {
  @moved.get(block) else PhysicalBlock(u32(block))
}

fn Model.is_moving(self, block: LogicalBlock) -> Bool { @moves.any(move => move.block == block) }

fn Model.transfer(self, tag: Tag) -> Transfer? {
  if @started.first_where(each => each.tag == tag) is some(started) { return started }
  command = (try @pending.first_where(each => each.tag == tag)).command
  Transfer { tag, command, address: @lookup(command.block) }
}

fn Model.submit(edit self, tag: Tag, command: Command) -> Bool {
  if tag >= queue_depth or u32(command.block) >= blocks or @transfer(tag) is not none {
    return false
  }

  @pending.push(Pending { tag, command })
  true
}

// Returns the reason, if it's refused.
fn Model.hurry(edit self, tag: Tag) -> HurryError? {
  if tag >= queue_depth { return :no_such_tag }
  if @started.any(each => each.tag == tag) { return :in_flight }
  at = @pending.find_where(each => each.tag == tag) else return :idle

  // It passes whatever it may, and pushes its own block's commands ahead of it.
  var moving: List<Pending> = [@pending.remove(at)]
  for ahead in reverse 0..at {
    if @pending[ahead].command.block == moving[0].command.block {
      moving.insert(0, @pending.remove(ahead))
    }
  }

  @pending = moving + @pending
  none
}

fn Model.dispatch(edit self) -> Transfer? {
  at = try @pending.find_where(each => not @is_held(each.command.block))
  Pending { tag, command } = @pending.remove(at)
  transfer = Transfer { tag, command, address: @lookup(command.block) }
  @started.push(transfer)
  transfer
}

fn Model.complete(edit self, tag: Tag) -> Bool {
  at = @started.find_where(each => each.tag == tag) else return false
  _ = @started.remove(at)
  true
}

fn Model.begin(edit self, failed: PhysicalBlock) -> Move? {
  all_blocks = List.filled_by(blocks, i => LogicalBlock(u32(i)))
  block = try all_blocks.first_where(each => @lookup(each) == failed and not @is_moving(each))
  spare = try @free.min()
  @free.retain(each => each != spare)
  move = Move { block, failed, spare }
  @moves.push(move)
  @changes += 1
  move
}

// Why begin has refused a report.
fn Model.refusal(self, failed: PhysicalBlock) -> RemapError {
  if u32(failed) >= blocks + spares { return :no_such_block }
  if @retired.has(failed) { return :already_retired }
  if @free.has(failed) { return :free_spare }
  for move in @moves {
    if move.spare == failed { return :reserved_spare(move.failed) }
    if move.failed == failed { return :already_remapping }
  }

  :no_spare
}

fn Model.may_copy(self, at: Size) -> Bool {
  if @is_lasting and @confirmed.is_empty() { return false }
  not @started.any(each => each.address == @moves[at].failed)
}

fn Model.commit(edit self, at: Size) {
  move = @moves.remove(at)
  @moved[move.block] = move.spare
  @retired.push(move.failed)
  @changes += 1
  @redirected =
    @pending.filter(each => each.command.block == move.block).map(each => each.tag).sorted()
}

fn Model.cancel(edit self, at: Size) {
  move = @moves.remove(at)
  @free.push(move.spare)
  @changes += 1
}

// Returns the reason, if it's refused.
fn Model.retire_spare(edit self, spare: PhysicalBlock) -> RetireError? {
  if u32(spare) >= blocks + spares { return :no_such_block }
  if @retired.has(spare) { return :already_retired }
  if @moves.first_where(move => move.spare == spare) is some(move) {
    return :reserved_spare(move.failed)
  }

  at = @free.find(spare) else return :holds_data
  @retired.push(@free.remove(at))
  @changes += 1
  none
}

fn Model.waits(self) -> List<Wait> {
  @started
    .filter(started => @moves.any(move => move.failed == started.address))
    .map(started => Wait { failed: started.address, tag: started.tag })
    .sorted_by(wait => wait.tag)
}

fn expect_same_state(controller: Controller, model: Model) {
  for number in 0..blocks {
    expect controller.lookup(LogicalBlock(number)) == model.lookup(LogicalBlock(number))
  }

  for number in 0..blocks + spares {
    block = PhysicalBlock(number)
    expect (controller.state(block) == :retired) == model.retired.has(block)
    expect (controller.state(block) == :free) == model.free.has(block)
  }

  for tag in 0..=queue_depth { expect controller.transfer(tag) == model.transfer(tag) }
  expect controller.free_spares() == model.free.size
  expect controller.waiting_remaps() == model.waits()
  expect controller.redirected() == model.redirected
  expect controller.is_save_due() == (model.is_lasting and not model.confirmed.has(model.changes))
}

// Each range has one value that's too large.
type AnyTag = u32 where it <= queue_depth
type AnyLogical = u32 where it <= blocks
type AnyPhysical = u32 where it <= blocks + spares

// A u8 picks one of the remaps that are under way. A commit first asks for any go-ahead that it
// lacks.
type Step =
  | submit(AnyTag, AnyLogical, remapper.Operation)
  | hurry(AnyTag)
  | dispatch
  | complete(AnyTag)
  | begin(AnyPhysical)
  | start_copy(u8)
  | commit(u8)
  | cancel(u8)
  | retire_spare(AnyPhysical)

// Asks to start a remap's copy, unless it already has its go-ahead.
fn start_copy(controller: Controller, model: Model, at: Size, take open: OpenRemap) -> OpenRemap {
  answer = match take open {
    :waiting(remap) => controller.start_copy(take remap)
    :copying(go_ahead) => :go_ahead(take go_ahead)
  }

  expect (answer is :go_ahead(_)) == model.may_copy(at)
  match take answer {
    :waiting(remap) => :waiting(take remap)
    :go_ahead(go_ahead) => {
      expect go_ahead.from() == model.moves[at].failed and go_ahead.to() == model.moves[at].spare
      :copying(take go_ahead)
    }
  }
}

fn take_step(
  edit controller: Controller,
  edit model: Model,
  edit remaps: List<OpenRemap>,
  step: Step,
) {
  match step {
    :submit(tag, block, operation) => {
      command = Command { operation, block: LogicalBlock(block), first_page: 0, page_count: 2 }
      is_accepted = {
        controller.submit(tag, command)
        true
      } catch _ {
        false
      }

      expect is_accepted == model.submit(tag, command)
    }
    :hurry(tag) => {
      expected = model.hurry(tag)
      {
        controller.hurry(tag)
        expect expected is none
      } catch e {
        expect expected == e
      }
    }
    :dispatch => expect controller.dispatch() == model.dispatch()
    :complete(tag) => {
      is_accepted = {
        controller.complete(tag)
        true
      } catch _ {
        false
      }

      expect is_accepted == model.complete(tag)
    }
    :begin(number) => {
      expected = model.begin(PhysicalBlock(number))
      {
        remap = controller.begin_remap(PhysicalBlock(number))
        expect expected == Move { block: remap.block, failed: remap.failed, spare: remap.spare }
        remaps.push(:waiting(take remap))
      } catch e {
        expect expected is none and e == model.refusal(PhysicalBlock(number))
      }
    }
    :start_copy(pick) => if not remaps.is_empty() {
      at = Int(pick) % remaps.size
      open = start_copy(controller, model, at, remaps.remove(at))
      remaps.insert(at, take open)
    }
    :commit(pick) => if not remaps.is_empty() {
      at = Int(pick) % remaps.size
      match start_copy(controller, model, at, remaps.remove(at)) {
        :waiting(remap) => remaps.insert(at, :waiting(take remap))
        :copying(go_ahead) => {
          model.commit(at)
          controller.commit(take go_ahead)
        }
      }
    }
    :cancel(pick) => if not remaps.is_empty() {
      at = Int(pick) % remaps.size
      model.cancel(at)
      controller.cancel(remaps.remove(at).into_remap())
    }
    :retire_spare(number) => {
      expected = model.retire_spare(PhysicalBlock(number))
      {
        controller.retire_spare(PhysicalBlock(number))
        expect expected is none
      } catch e {
        expect expected == e
      }
    }
  }

  expect_same_state(controller, model)
}

test "the controller agrees with the model after every step" (steps: List<Step>) {
  var controller = Controller.new(geometry, queue_depth, number: 0)
  var model = Model {}, remaps = List<OpenRemap>()
  for step in steps { take_step(edit controller, edit model, edit remaps, step) }
  for open in take remaps { controller.cancel(open.into_remap()) }
}

type QueuedTag = u32 where it < queue_depth
type KnownLogical = u32 where it < blocks

// Steps alone seldom fill the queue, or start enough of it to show its order.
test "a full queue starts in the model's order, after any hurries" (
  targets: [KnownLogical; 4],
  rounds: List<(QueuedTag, Step)>,
) {
  var controller = Controller.new(geometry, queue_depth, number: 0)
  var model = Model {}, remaps = List<OpenRemap>()
  var steps = List.filled_by(queue_depth, tag => Step.submit(u32(tag), targets[tag], :write))
  for (tag, step) in rounds { steps.extend([:hurry(tag), step]) }
  steps.grow_by(spares, :cancel(0))
  steps.grow_by(queue_depth, :dispatch)
  for step in steps { take_step(edit controller, edit model, edit remaps, step) }
  for _ in take remaps { panic("every remap was canceled") }
  expect model.pending.is_empty()
}

// A u8 picks one of the images that have been saved. A restart loses those after that one.
type Storing = nothing | save | save_and_confirm | confirm(u8) | restart(u8)

// The receipt is lost in a restart.
data Saved { bytes: List<u8>, receipt: Receipt?, model: Model }

fn Saved.new(image: Image, model: Model) -> Saved {
  Saved { bytes: image.bytes, receipt: image.receipt, model }
}

fn confirm(edit controller: Controller, edit model: Model, saved: Saved) {
  receipt = saved.receipt else return
  controller.confirm(receipt)
  model.confirm(saved.model)
}

fn restart(
  edit controller: Controller,
  edit model: Model,
  edit remaps: List<OpenRemap>,
  images: [Saved],
) {
  while remaps.pop() is some(open) { controller.cancel(open.into_remap()) }
  slots = images.map(saved => saved.bytes[..])
  loaded = Controller.load(geometry, queue_depth, controller.number + 1, slots) catch e {
    panic("{e}")
  }

  Loaded { controller: restarted, taken, reasons, remaps: reopened } = take loaded
  expect reasons == List.filled(images.size, none)
  newest = images[images.size - 1].model
  expect taken == images.find_where(saved => saved.model.changes == newest.changes)

  controller = restarted
  model = newest.restarted()
  expect reopened.map(remap => Move {
    block: remap.block,
    failed: remap.failed,
    spare: remap.spare,
  }) == model.moves

  for remap in take reopened { remaps.push(:waiting(take remap)) }
}

test "a lasting controller agrees with the model, through saves and restarts" (
  bad: (AnyPhysical?, AnyPhysical?),
  steps: List<(Step, Step, Storing)>,
) {
  listed = [bad.0, bad.1].filter_map(number => number.map(each => PhysicalBlock(each)))
  var controller = Controller.first_boot(geometry, queue_depth, 0, listed) catch e {
    expect e == :no_such_block(PhysicalBlock(blocks + spares))
      and listed.has(PhysicalBlock(blocks + spares))
    return
  }

  var model = Model.first_boot(listed), remaps = List<OpenRemap>(), images = List<Saved>()
  for (first, second, storing) in steps {
    for step in [first, second] { take_step(edit controller, edit model, edit remaps, step) }
    match storing {
      :nothing => {}
      :save => images.push(Saved.new(save(edit controller), model))
      :save_and_confirm => {
        images.push(Saved.new(save(edit controller), model))
        confirm(edit controller, edit model, images[images.size - 1])
      }
      :confirm(pick) => if not images.is_empty() {
        confirm(edit controller, edit model, images[Int(pick) % images.size])
      }
      :restart(pick) => if not images.is_empty() {
        images.truncate(Int(pick) % images.size + 1)
        for edit saved in images { saved.receipt = none }
        restart(edit controller, edit model, edit remaps, images)
      }
    }

    expect_same_state(controller, model)
  }

  for open in take remaps { controller.cancel(open.into_remap()) }
}
