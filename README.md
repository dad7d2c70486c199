# remapper
This package is a bad-block remap table and a command queue, for the firmware of a flash controller. When a block fails, the package reserves a spare, lets the commands in flight finish where they started, and redirects the queued ones to the spare, so that the host doesn't notice. It holds only addresses. Your firmware talks to the flash and copies the data.

Start with the two examples. Then read [what firmware must do](#what-firmware-must-do) and the [limits](#limits), since some mistakes lose a write with no error. The [calls](#calls), [what's proved](#whats-proved) and [what's only tested](#whats-only-tested-or-checked) come after those.

## Remapping a block
The host sees the *logical* blocks `0..blocks`. Each starts *at home*, in the *physical* block that has the same number, and the *spares* are the physical blocks after those. The host gives each read or write a *tag* in `0..queue_depth`. A command is *queued* until you dispatch it, and then *in flight* until you complete it, which frees its tag.

A remap has three steps:

1. You report the failed block with `begin_remap`, which reserves a spare. The block's queued commands are now *held*, which means that they can't start.
2. You ask `start_copy` for a *go-ahead*, which it gives once the block has *drained*, so that nothing is in flight on it. You then copy the block's data to the spare.
3. You call `commit`. The failed block is *retired* from service, and its queued commands go to the spare.

To try it, make a project and add the package, where DIR is this folder. The package needs no grant.

```sh
stet new firmware tool empty
cd firmware
stet add DIR flash/remapper
```

Put this program in src/main.stet, and run it with `stet run`. It prints the three lines that its comments show.

```stet
import flash/remapper { Command, Controller, Geometry }

fn main() {
  geometry = Geometry { blocks: 100, spares: 4, pages_per_block: 64 }
  var controller = Controller.new(geometry, queue_depth: 8, number: 0)
  controller.submit(0, Command { operation: :read, block: 2, first_page: 0, page_count: 16 })

  remap = controller.begin_remap(2)
  match controller.start_copy(take remap) {
    :go_ahead(go_ahead) => {
      // Copy the data only here. An earlier copy could miss a write that's in flight.
      Console.print("copying {go_ahead.from()} to {go_ahead.to()}")  // copying 2 to 100
      controller.commit(take go_ahead)
      Console.print("redirected {controller.redirected()}")  // redirected [0]
    }
    :waiting(unfinished) => controller.cancel(take unfinished)  // Or keep it, and ask again later.
  }

  if controller.dispatch() is some(transfer) {
    Console.print("reading block {transfer.address}")  // reading block 100
    controller.complete(transfer.tag)
  }
}
```

For a remap that has to wait for a write in flight, run `stet run demo/main.stet` in this folder.

## Keeping the table through a power cut
The controller above keeps its table only in memory, so a power cut would forget every remap. Real firmware needs a *lasting* controller, whose table is saved. You start one with a *first boot* if the array is new, and with a *load* after that.

An *image* is a copy of the table as bytes. You store images outside the array, in at least two places that are called *slots*. Whenever `is_save_due()` is true, take these steps:

1. Call `save`, which writes an image to your buffer, and returns a *receipt* that stands for that image.
2. Store the image in a slot.
3. Once it's safely stored, pass the receipt to `confirm`. The image is now *confirmed*.

A block that has moved stays held until an image with that move is confirmed, so no write can complete in a place that a restart would forget. After a restart, a load takes the newest image that's *sound*, which means that it's undamaged and has the array's geometry.

Every first boot or load makes a save due. No command starts and no go-ahead is given until an image that was saved since then is confirmed, though remaps can still begin and be canceled. That image is newer than all those of the boot that was loaded, so a slot that the load misread can't bring back another table later.

This program formats an array, moves a block, and finds it again after a power cut. Run it in the same way as the first.

```stet
import flash/remapper { Command, Controller, Geometry, Loaded, PhysicalBlock, Remap }

const geometry = Geometry { blocks: 100, spares: 4, pages_per_block: 64 }
const erased: List<u8> = List.filled(remapper.image_size(geometry), u8(0xff))

// Two slots outside the array. A store or an erase returns only once it has succeeded, so none is
// under way during a load.
port Slots {
  read(slot: Size) -> List<u8>
  store(slot: Size, bytes: [u8])
  erase(slot: Size)
}

type Firmware {
  // The next image goes in this slot, and the other one is kept until that's confirmed.
  spare_slot: Size = 0,
  // Real firmware keeps this count where a restart doesn't reset it.
  starts: u32 = 0,
}

fn Firmware.new_number(edit self) -> u32 {
  @starts += 1
  @starts
}

fn Firmware.save_if_due(edit self, edit controller: Controller) {
  if not controller.is_save_due() { return }
  var buffer = copy erased
  receipt = controller.save(edit buffer) catch e { panic("{e}") }
  Slots.store(@spare_slot, buffer)
  controller.confirm(receipt)
  @spare_slot = 1 - @spare_slot
}

// This gives up whatever the array holds, so call it only when you're told to format.
fn Firmware.format(edit self, bad_blocks: [PhysicalBlock]) -> Controller {
  // An image that's left over could outrank the new ones.
  for slot in 0..2 { Slots.erase(slot) }
  var controller =
    Controller.first_boot(geometry, queue_depth: 8, number: @new_number(), bad_blocks)
  @save_if_due(edit controller)
  controller
}

fn Firmware.load(edit self, images: [List<u8>; 2]) -> Loaded {
  Controller.load(geometry, queue_depth: 8, number: @new_number(), [images[0], images[1]])
}

// Fails if no image is sound, even if both slots are blank, since a chip that isn't answering reads
// that way too.
fn Firmware.restart(edit self) -> Controller {
  var images = [Slots.read(0), Slots.read(1)]
  var loaded = @load(images)
  if loaded.reasons.find_where(reason => reason is not none) is some(unsound) {
    // That may be the newest image, misread. So give up this load, and read the slot again.
    for remap in take loaded.remaps { loaded.controller.cancel(take remap) }
    images[unsound] = Slots.read(unsound)
    loaded = @load(images)
  }

  // If a slot is still unsound, this stores over it.
  @spare_slot = 1 - loaded.taken
  var controller = take loaded.controller
  @save_if_due(edit controller)
  for remap in take loaded.remaps { finish(edit controller, take remap) }
  @save_if_due(edit controller)
  controller
}

fn finish(edit controller: Controller, take remap: Remap) {
  :go_ahead(go_ahead) = controller.start_copy(take remap) else panic("nothing is in flight here")

  // Erase go_ahead.to() and copy to it here. A copy from before a restart doesn't count.
  controller.commit(take go_ahead)
}

// Stands in for the chip that has the slots.
type Chip { slots: List<List<u8>> = [erased, erased] }

Chip is Slots {
  fn read(self, slot: Size) -> List<u8> { @slots[slot] }
  fn store(edit self, slot: Size, bytes: [u8]) { @slots[slot] = copy bytes }
  fn erase(edit self, slot: Size) { @slots[slot] = erased }
}

default Slots = Chip {}

fn main() {
  var firmware = Firmware {}
  var controller = firmware.format(bad_blocks: [7])

  controller.submit(0, Command { operation: :write, block: 2, first_page: 0, page_count: 16 })
  remap = controller.begin_remap(2)
  finish(edit controller, take remap)
  Console.print("held: {controller.dispatch() is none}")  // held: true
  firmware.save_if_due(edit controller)
  if controller.dispatch() is some(transfer) {
    Console.print("writing block {transfer.address}")  // writing block 101
    controller.complete(transfer.tag)
  }

  // The power is cut.
  controller = firmware.restart()
  if controller.lookup(2) is some(place) {
    Console.print("block 2 is at {place}")  // block 2 is at 101
  }
}
```

## What firmware must do
The package can't see the flash or the slots, so these rules are up to you.

### When it starts a controller
- **Give every start a new 32-bit number,** whether it's `Controller.new`, a first boot or a load, even of the same array. A controller knows its own remaps, go-aheads and receipts by its number, and one from a controller with a different number panics. Controllers with the same number can't be told apart, so one could take a receipt or a go-ahead from before a restart for its own, and lose a write.
- **Have no store under way during a load or a first boot.** Wait for it to end before you read or erase the slots. One that lands later can replace or outrank the new start's images.
- **Make a first boot only when you're told to format,** and never because a load failed. A load can't tell a new array from a used one whose slots read as blank, or a very first image that was torn from an only image that was lost. Stop with the load's error.
- **Erase every slot before a first boot,** since an image from before it would still load. If the power is cut during a format, format again.
- **Pass every slot to a load,** since it knows only the images that it's given. If one can't be read, pass no bytes for it.
- **Don't erase a slot that a load says is unsound.** You can't tell a torn store from a misread of the newest image, and either way the load takes an older image. So read the slot again, and load again. If it's still unsound, store the new image over it, and over every other unsound slot, before you confirm.
- **Erase no spare until a lasting controller's first image is confirmed,** since a misread image may have a block there. After that, you can erase `remap.spare` while you wait for a go-ahead.
- **Copy again for each remap that a load hands back,** or else cancel it. A copy from before the restart doesn't count.

### When it stores an image
- **Confirm an image only once it's safely stored.** If a slot may decay, store each image twice before you confirm it.
- **Never write over the newest confirmed image.** After a load, don't write over the one that was taken until another is confirmed.

### When a command ends
**Report each completion only once.** A completion names only a tag, so one that's reported twice can be taken for that of the tag's next command, if that has started. A remap could then get its go-ahead while a write is still in flight, and the copy could miss the write.

### When a block fails
- **Report every bad block with `begin_remap`,** by its physical address, even if it's a spare.
- **Erase a spare before you copy to it,** since a canceled remap's spare may be used again.
- **Copy only after the go-ahead.** The package can't see a copy that's made without asking, and an earlier one can lose a write with no error.
- **Leave a retired block untouched until no save is due.** Only then erase it or mark it bad. Until its move is confirmed, a power cut sends its reads back to it.

A report that's refused changes nothing, so a bad spare will still be put into service unless you act on its error.

| Error | The block is | What to do |
|-|-|-|
| `already_retired` | Retired | Nothing. The report is late. |
| `reserved_spare(failed)` | The spare that's reserved for the physical block `failed` | Cancel that block's remap, even if it has its go-ahead. Then call `retire_spare`, and then `begin_remap(failed)`, all before the next `dispatch`. |
| `free_spare` | A free spare | Call `retire_spare`, before the next `begin_remap`. |
| `already_remapping` | Being remapped | Carry on with that remap. |
| `no_spare` | In service, with no free spare to replace it | It stays in service, so decide what to do with its writes. |
| `no_such_block` | Not in the array | Check the address. |

If a bad reserved spare was the last, beginning again is refused as `no_spare`, and the commands that were held then start on the failed block. No call holds or withdraws them, so keep your own list of such blocks, and check each dispatch against it.

### When a write fails in flight
**Don't submit it again.** It would start after its block's newer commands, even if you hurried it. A read would miss it, and it would land on top of a newer write. Take it to the spare with the copy instead:

1. Before the next `dispatch`, call `begin_remap` with the write's address, which holds the block's queued commands. If that says `already_remapping`, use the open remap. Call `complete`, but keep the write and its data, and tell the host nothing yet.
2. Let each command that's in flight behind it on that block end where it started. Call `complete`, and keep it too, with the data that it wrote or read. Keep them in the order they started.
3. Once you have the go-ahead, copy the block to the spare. Take each page that a kept write covers from the last such write, and not from the failed block. Then commit.
4. In each kept read, replace each page that an earlier kept write covers with the data of the last such write. Don't read it again from the spare, which may have a later write.
5. Once an image that was saved after the commit is confirmed, tell the host that the kept commands succeeded, in order. The queued ones then start on the spare. If the table is only in memory, tell the host at the commit.

If the spare goes bad, begin again as above, with the same kept commands. If there's no spare, or you cancel for good, tell the host that they failed. A write that the host hasn't been told succeeded can leave anything in its own pages, as it can at a power cut.

## Limits
- **Losing the newest confirmed image can lose writes,** and one that's misread every time is as good as lost. The load then takes an older one with no error, since that looks just like a power cut during a save. A block that has moved since goes back to its retired place.
- **A load brings back only what its image has.** It forgets the commands, and any retirement that wasn't saved, so a spare that was retired just before a power cut can be handed out again.
- **A load can take an image that was never confirmed,** and with two slots the next store then replaces the confirmed one. If that store is torn, loads fail whenever the other slot is misread. No write is lost, so read it again.
- **Some damage can go unnoticed.** An image that's cut short or has one bit flipped is always caught. Other damage, such as a torn write, passes its CRC-32 about once in 4 billion times, and is then caught only if the table breaks [the layout's rules](#an-images-layout). Anyone who can write to a slot can forge an image.
- **An image doesn't name its array.** One from another array of the same geometry loads, and so does one from before a first boot.
- **Hurrying can starve other commands.** Firmware that hurries without a break can keep them waiting for good.
- **An array has at most 2³² blocks,** including its spares. A larger `Geometry` panics.

## Calls
demo/every_call.stet makes each of these calls. Code that drops a `Remap` or a `GoAhead` doesn't compile, and nor does code that commits without a `GoAhead`, or copies a `Controller`.

### Starts
| Call | What it does |
|-|-|
| `Controller.new(geometry, queue_depth, number)` | Makes a controller whose table is only in memory. |
| `Controller.first_boot(geometry, queue_depth, number, bad_blocks)` | Makes a lasting controller for a new array. It retires the listed blocks, and gives those that aren't spares the lowest good spares, with no copy. It's refused as `no_such_block(lowest)`, or else `too_few_spares(missing)`. |
| `Controller.load(geometry, queue_depth, number, images)` | Makes a lasting controller from the newest sound image. It returns the `controller`, the position of the image that was `taken`, the `remaps` that were open, which you have to end, and `reasons`. That has none for each sound image, and `blank`, `other_geometry` or `damaged` for each of the others. With no sound image it fails, with each one's reason. |

### Commands
| Call | What it does |
|-|-|
| `submit(tag, command)` | Queues a read or a write of some pages within one block. |
| `hurry(tag)` | Moves a queued command [to the front](#hurrying-a-command). It's refused as `no_such_tag`, `idle` or `in_flight`. |
| `dispatch()` | Starts the first queued command whose block isn't held, and returns it with its address. That's the oldest, unless one was hurried. |
| `complete(tag)` | Ends a command that's in flight, even [a write that failed](#when-a-write-fails-in-flight). |
| `stage(tag)`, `transfer(tag)`, `queue_depth()` | Describe the commands and the queue. |

### Blocks and remaps
Several remaps can be under way at once, and a spare that's in use can be remapped in its turn.

| Call | What it does |
|-|-|
| `lookup(logical)` | Returns the physical block, or none if there's no such block. |
| `begin_remap(physical)` | Reserves a spare, holds the block's commands, and returns a `Remap`. It can be [refused](#when-a-block-fails). |
| `is_drained(remap)` | Says whether the block has nothing in flight. |
| `start_copy(remap)` | Returns a `GoAhead` with the addresses to copy `from()` and `to()`, or hands the remap back if the block hasn't drained, or a lasting controller has had no image confirmed since it started. Its commands stay held. |
| `commit(go_ahead)` | Retires the block and redirects its commands. On a lasting controller they stay held until the move is confirmed. |
| `cancel(remap)` | Keeps the block in service, and frees the spare. After the go-ahead, pass `go_ahead.into_remap()`. |
| `redirected()` | Returns the tags that the latest commit redirected. |
| `waiting_remaps()` | Lists each failed block that's waiting to drain, with each tag that it waits for. |
| `retire_spare(physical)` | Retires a free spare that has gone bad. It refuses any other block as `no_such_block`, `already_retired`, `reserved_spare(failed)` or `holds_data`. |
| `state(physical)`, `free_spares()`, `has_begun(remap)` | Describe the blocks, and say whether a remap is under way in this controller. |

### Images
| Call | What it does |
|-|-|
| `image_size(geometry)` | Returns the size of an image. |
| `is_save_due()` | Says whether the table has changed since the newest confirmed image was saved, or none has been confirmed since the controller started. |
| `save(edit buffer)` | Writes an image at any time, and returns a `Receipt`. It's refused as `buffer_too_short(needed)`, or as `not_lasting` on a controller from `Controller.new`. Commands aren't saved. |
| `confirm(receipt)` | Releases the blocks whose latest moves are in the image, unless they have open remaps. Receipts may be dropped, or handed in out of order. One from an earlier start panics, since its number differs. |

### Hurrying a command
`hurry(tag)` moves a queued read or write to the front of the queue, so that `dispatch` starts it as soon as it can. The commands that it passes keep their order, and the one that was hurried last goes first. You can hurry a command again, or one that's already first. The tag's next command joins the back of the queue.

**A command never passes an older one for its own block,** or a read could miss a write. Those go to the front with it, and start just before it, even if they were hurried earlier.

| The queue | After hurrying its last command |
|-|-|
| write 10, write 11, read 12 | read 12, write 10, write 11 |
| write 10, write 12, write 11, read 12 | write 12, read 12, write 10, write 11 |

A hurry works on every controller, and never makes a save due. A command that's held for a remap or an image stays held, and keeps its new place until it's released.

## An image's layout
An image takes 40 bytes, plus 8 a spare. Numbers are unsigned and little-endian, and the CRC-32 is zlib's.

| Offset | Bytes | What's there |
|-:|-:|-|
| 0 | 4 | `RMP1`, in ASCII |
| 4, 8, 12 | 4 each | The geometry's `blocks`, `spares` and `pages_per_block` |
| 16 | 8 | The number of the boot that saved the image |
| 24 | 8 | The table's revision within that boot |
| 32 | 4 | The CRC-32 of all the entries |
| 36 | 4 | The CRC-32 of the 36 bytes above |
| 40 | 8 each | An entry for each spare, lowest first: a 4-byte state, and then a 4-byte logical block |

The state is 0 for a free spare, 1 if it's reserved for the block, 2 if it holds the block, and 3 if it's retired. The block is 0 in states 0 and 3. In the others it has to be in the array, and no two such entries may be alike. A block that no spare holds is at home.

The newer of two images has the later boot, or in the same boot the higher revision. A first boot is number 0, and a load's is one more than its image's. Boot numbers wrap around, so the later is the one that's less than 2⁶³ ahead.

## Speed
The table takes 5 bytes a block, and 8 a spare, or 16 if it's lasting. A command takes constant time, amortized, however many are held ahead of it. `hurry`, `is_drained`, `start_copy`, `commit`, `cancel` and `waiting_remaps` each take time in proportion to the queue's depth, as `confirm` does if it confirms a move. `free_spares` and `save` take time in proportion to the number of spares, as `begin_remap` does at worst.

These times are all from bench/main.stet on one machine, with a million blocks and the queue full. To measure your own, run `stet build bench/main.stet -o tmp/bench`, and then `tmp/bench`.

| Queue depth | Submit, dispatch and complete | Begin, start the copy and commit | Hurry the last command |
|-:|-:|-:|-:|
| 32 | 5 ns | 50 ns | 27 ns |
| 1,024 | 5 ns | 190 ns | 600 ns |
| 65,536 | 5 ns | 9 µs | 38 µs |

A lasting controller's commands take about as long, and up to a third longer while some move is unconfirmed. Saving and confirming a table of 20,000 spares takes 14 µs.

## What's proved
The compiler proves these rules for one controller, from its start until the power is cut. They take it that you give a controller only its own remaps, go-aheads and receipts, and they count a command as in flight until you complete it.

### Blocks and remaps
- No command, queued or in flight, ever addresses a retired block.
- No two logical blocks share a physical one. A retired block stays retired.
- A block that was never remapped looks up as itself.
- A remap gets the lowest free spare. It's refused only if no spare is free, the block holds no data, or it's already being remapped.
- `begin_remap` gives a retired block, a reserved spare and a free spare each its own error, however many spares are free. A reserved spare's error names the block that it's reserved to replace.
- The go-ahead is given exactly when nothing is in flight on the failed block, and a lasting controller has had an image confirmed since it started. It has that block's and its spare's addresses. Nothing runs on the block from then until the remap ends.
- Redirecting the queue in one pass gives the same result as redirecting its commands one at a time.
- `redirected()` has exactly the commands that the latest commit moved, until the next commit. `waiting_remaps()` has exactly those in flight on a failing block. Both list each tag once, lowest first.
- No controller takes a remap for its own if a differently numbered controller began it.

### Commands
- A command's pages lie in one physical block, and once it has started its address doesn't change. Nothing starts on a failed block during its remap.
- Every valid command is accepted, and none is lost or started twice. Each joins the back of the queue, and dispatch starts the first one that isn't held. Each block's commands start in the order they came, whatever is hurried. A remap changes neither the commands nor their order.
- A hurry is accepted exactly when the command is queued. It puts the command at the front, behind only its own block's older commands, and the rest keep their order. It starts, changes and releases no command, and makes no save due.

### Saving and confirming
- On a lasting controller, a block that has moved runs no command until you confirm an image that was saved after the move. After a first boot or a load, every block waits in the same way. Confirming such an image ends the wait, and nothing else does, though a block with an open remap stays held. A controller from `Controller.new` waits for no image.
- On a lasting controller, a first boot, a load or a change to the table makes a save due, and nothing else does. It stays due until you confirm an image that was saved after that.
- A save is refused only for a short buffer or a controller that isn't lasting. It changes no block or command, and no byte past the image, which takes 40 bytes plus 8 a spare.

### First boots and loads
- A first boot never panics. It retires exactly the listed blocks. Those that aren't spares get the lowest good spares, in order.
- An image that was saved can be loaded, and gives every block the state and lookup that it had. Each open remap is handed back once, lowest failed block first. Every image that the loaded controller saves has the boot number after the loaded image's, which is 0 after 2⁶⁴ − 1.
- A load never panics and always returns, whatever the bytes, and all these rules hold of its controller too. It's refused only if no image is sound. Refused or not, it says of each image that it's sound, or why it isn't.
- A load takes the sound image with the highest boot number, then the highest revision, and then the first of equals. That's proved for boot numbers under 2⁶³.

### Refusals, memory and time
- A refused call changes nothing, and its error is a true reason for the refusal.
- `lookup`, `submit`, `hurry`, `dispatch`, `complete`, `begin_remap`, `is_drained`, `start_copy`, `commit`, `cancel`, `retire_spare`, `save` and `confirm` never allocate or free. They never panic either, unless they're given another controller's `Remap`, `GoAhead` or `Receipt`, or 2⁶⁴ different tables are saved in one boot.
- `hurry`, `dispatch`, `is_drained`, `start_copy` and `commit` always return.
- Keeping the queue in order takes a limited number of steps in all, however many commands are held. Each `submit` adds 2 to the limit, and each `dispatch` 1. For each place in the queue, a `commit`, a `cancel` or a `confirm` adds 2, and a `hurry` 4.

A step adds, removes, skips or moves one queued command. line.stet counts them by hand, so that proof doesn't see any other work. The limit is on the total, so a single `submit` or `dispatch` may still pass over the whole queue. After any of those other four calls, `dispatch` may look at every held command again.

## What's only tested or checked
- The proofs are about addresses. That the host reads the right data depends on your copy. It's tested on simulated flash, with failures at every position in the queue, and with commands hurried at random (tests/failures.tests).
- The steps for a write that fails in flight are your code's job. They're tested on simulated flash, with commands queued and in flight behind the write, spares that go bad, and a check after every step that a power cut would lose no write that the host was told of (tests/failed_writes.tests).
- That a power cut loses no completed write also depends on your storage, and on a later table getting a higher revision within its boot, which is only tested. It's tested with two slots, a cut after every step, a misread of any slot but the newest confirmed image's, and retired blocks erased as soon as no save is due (tests/power_cuts.tests), and against a model (tests/model.tests).
- That a receipt from an earlier boot does nothing, if you reuse its number, is only tested (tests/saves.tests). It doesn't hold if both boots were first boots, or loaded images from the same boot, as when no image was stored between two loads.
- The image's layout is only tested, and so is that a cut, a torn write or a flipped bit makes it damaged (image.tests). The proofs take the checksums and the reading of an entry from the code.
- The compiler refuses code that drops, copies or changes a `Remap` or a `GoAhead`, ends one twice, forges a `GoAhead` or a `Receipt`, commits without one, or copies a `Controller` (test/misuse.sh).
- Three mistakes are checked at run time, and panic (tests/panics.tests): a `Geometry` of more than 2³² blocks in all, the `Remap`, `GoAhead` or `Receipt` of a controller with a different number, and the `GoAhead` of one with the same number while a command is in flight on the block here.
- The errors' messages and the examples above are only tested. The second is also taken through formats, misread slots and restarts (demo/firmware.tests). slow/install.sh, which you run by hand, also tries the examples and demo/every_call.stet in a new project with no grant.
- That nothing else slows a command down is tested behind 65,535 held ones, and in a full queue of half a million (tests/sizes.tests). So is that a hurry stays quick when it takes half the queue along, that a save doesn't visit the blocks, and that confirming no move slows nothing. The other times and the table's size are only measured.

## Working on the package
Run `stet prove --thorough` for the proofs, and `stet test --thorough --scripts` for the tests. NOTES.md has the rules that a change has to keep.

| Where | What's there |
|-|-|
| remapper.stet | The `Controller`, and the claims that span its calls |
| controller/ | Its calls, by subject, and the terms that their claims use |
| remap_table.stet, blocks.stet | Where each block is, and what has become of each spare |
| queue.stet, line.stet, redirect.stet | The commands, their order and their redirection |
| image.stet, ledger.stet | An image's bytes, and which changes have been confirmed |
| proved.stet | Laws that hold of every controller |
| tests/ | Tests that use the package as a caller would, and the helpers that all the tests share |
