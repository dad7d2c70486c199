// Compares the controller with a slow model, which is written from the spec and redirects nothing:
// it looks a command's block up when the command starts.

import remapper {
  Command, Controller, Geometry, LogicalBlock, PhysicalBlock, Remap, Tag, Transfer, Wait,
}

const blocks: u32 = 2
const spares: u32 = 3
const queue_depth: u32 = 4

data Pending { tag: Tag, command: Command }
data Move { block: LogicalBlock, failed: PhysicalBlock, spare: PhysicalBlock }

type Model {
  moved: Map<LogicalBlock, PhysicalBlock> = Map(),
  free: List<PhysicalBlock> = List.filled_by(spares, i => PhysicalBlock(u32(blocks + i))),
  retired: List<PhysicalBlock> = [],
  moves: List<Move> = [],
  pending: List<Pending> = [],
  started: List<Transfer> = [],
  redirected: List<Tag> = [],
}

fn Model.lookup(self, block: LogicalBlock) -> PhysicalBlock {
  @moved.get(block) else PhysicalBlock(u32(block))
}

fn Model.is_moving(self, block: LogicalBlock) -> Bool { @moves.any(move => move.block == block) }

fn Model.transfer(self, tag: Tag) -> Transfer? {
  if @started.first_where(each => each.tag == tag) is some(started) { return started }
  command = (try @pending.first_where(each => each.tag == tag)).command
  Transfer { tag, command, address: @lookup(command.block) }
}

fn Model.submit(edit self, tag: Tag, command: Command) -> Bool {
  if tag >= queue_depth or u32(command.block) >= blocks or @transfer(tag) is not none {
    return false
  }

  @pending.push(Pending { tag, command })
  true
}

fn Model.dispatch(edit self) -> Transfer? {
  at = try @pending.find_where(each => not @is_moving(each.command.block))
  Pending { tag, command } = @pending.remove(at)
  transfer = Transfer { tag, command, address: @lookup(command.block) }
  @started.push(transfer)
  transfer
}

fn Model.complete(edit self, tag: Tag) -> Bool {
  at = @started.find_where(each => each.tag == tag) else return false
  _ = @started.remove(at)
  true
}

fn Model.begin(edit self, failed: PhysicalBlock) -> Move? {
  all_blocks = List.filled_by(blocks, i => LogicalBlock(u32(i)))
  block = try all_blocks.first_where(each => @lookup(each) == failed and not @is_moving(each))
  spare = try @free.min()
  @free.retain(each => each != spare)
  move = Move { block, failed, spare }
  @moves.push(move)
  move
}

// Returns false if the remap has to wait.
fn Model.commit(edit self, at: Size) -> Bool {
  if @started.any(each => each.address == @moves[at].failed) { return false }
  move = @moves.remove(at)
  @moved[move.block] = move.spare
  @retired.push(move.failed)
  @redirected =
    @pending.filter(each => each.command.block == move.block).map(each => each.tag).sorted()
  true
}

fn Model.cancel(edit self, at: Size) {
  move = @moves.remove(at)
  @free.push(move.spare)
}

fn Model.retire_spare(edit self, spare: PhysicalBlock) -> Bool {
  at = @free.find(spare) else return false
  @retired.push(@free.remove(at))
  true
}

fn Model.waits(self) -> List<Wait> {
  @started
    .filter(started => @moves.any(move => move.failed == started.address))
    .map(started => Wait { failed: started.address, tag: started.tag })
    .sorted_by(wait => wait.tag)
}

fn expect_same_state(controller: Controller, model: Model) {
  for number in 0..blocks {
    expect controller.lookup(LogicalBlock(number)) == model.lookup(LogicalBlock(number))
  }

  for number in 0..blocks + spares {
    block = PhysicalBlock(number)
    expect (controller.state(block) == :retired) == model.retired.has(block)
    expect (controller.state(block) == :free) == model.free.has(block)
  }

  for tag in 0..=queue_depth { expect controller.transfer(tag) == model.transfer(tag) }
  expect controller.free_spares() == model.free.size
  expect controller.waiting_remaps() == model.waits()
  expect controller.redirected() == model.redirected
}

// Each range has one value that's too large.
type AnyTag = u32 where it <= queue_depth
type AnyLogical = u32 where it <= blocks
type AnyPhysical = u32 where it <= blocks + spares

// A commit's or a cancel's number picks one of the remaps that are under way.
type Step =
  | submit(AnyTag, AnyLogical, remapper.Operation)
  | dispatch
  | complete(AnyTag)
  | begin(AnyPhysical)
  | commit(u8)
  | cancel(u8)
  | retire_spare(AnyPhysical)

test "the controller agrees with the model after every step" (steps: List<Step>) {
  var controller =
    Controller.new(Geometry { blocks, spares, pages_per_block: 2 }, queue_depth, number: 0)
  var model = Model {}, remaps = List<Remap>()
  for step in steps {
    match step {
      :submit(tag, block, operation) => {
        command = Command { operation, block: LogicalBlock(block), first_page: 0, page_count: 2 }
        is_accepted = {
          controller.submit(tag, command)
          true
        } catch _ {
          false
        }

        expect is_accepted == model.submit(tag, command)
      }
      :dispatch => expect controller.dispatch() == model.dispatch()
      :complete(tag) => {
        is_accepted = {
          controller.complete(tag)
          true
        } catch _ {
          false
        }

        expect is_accepted == model.complete(tag)
      }
      :begin(number) => {
        expected = model.begin(PhysicalBlock(number))
        {
          remap = controller.begin_remap(PhysicalBlock(number))
          expect expected == Move { block: remap.block, failed: remap.failed, spare: remap.spare }
          remaps.push(take remap)
        } catch _ {
          expect expected is none
        }
      }
      :commit(pick) => if not remaps.is_empty() {
        at = Int(pick) % remaps.size
        is_committed = model.commit(at)
        match controller.commit(remaps.remove(at)) {
          :committed => expect is_committed
          :waiting(remap) => {
            expect not is_committed
            remaps.insert(at, take remap)
          }
        }
      }
      :cancel(pick) => if not remaps.is_empty() {
        at = Int(pick) % remaps.size
        model.cancel(at)
        controller.cancel(remaps.remove(at))
      }
      :retire_spare(number) => {
        is_accepted = {
          controller.retire_spare(PhysicalBlock(number))
          true
        } catch _ {
          false
        }

        expect is_accepted == model.retire_spare(PhysicalBlock(number))
      }
    }

    expect_same_state(controller, model)
  }

  for remap in take remaps { controller.cancel(take remap) }
}
