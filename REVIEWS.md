# Reviews

## 2027-01-07, at 0c54f3c
**No bug found.** Some of the gaps that README.md and NOTES.md name can lose a write with no error. They're listed below for the owner.

### What was tried
- An optimized build against a new model with data on the flash: 30,000 random runs and 9.7 million commands, at depths from 0 to 257. They mixed hurries, several remaps at once, cancels, bad spares, torn saves in three slots, late and repeated receipts, and power cuts. Every order, address, report and read was right, and no completed write was lost.
- Page ranges, tags and addresses at the edge of 32 bits.
- A first boot with a million bad blocks, a load with a million open remaps, and an array of 2³⁰ blocks. Each took under 2 s. 2³² blocks weren't tried.
- Nineteen ways to drop, change or forge a `Remap`, a `GoAhead`, a `Receipt` or a controller's geometry, through lists, maps, generics, `..` and decoding. None compiles.
- slow/install.sh, which passes.

### Gaps for the owner to decide
Each was seen, and the worst is first. Unless it says otherwise, each has 100 blocks, 4 spares, a depth of 8 and the number 0, and starts from a first boot whose image A is confirmed.

1. **A slot that reads as damaged once, and as sound later, loses a write while the newest confirmed image survives.** Use README.md's two-slot example. Move block 2 to 101, save to the other slot, and cut the power before confirming. That slot reads with one bit flipped at the next boot, which takes A and has no save due. A write to block 2 completes at 2. At the boot after that the slot reads correctly, and block 2 is at 101, without the write. Rule 12 makes no exception for this. README.md says to erase a slot that can't be read, but its example doesn't, and a load that succeeds doesn't say that it passed over a damaged one. Should it?
2. **A receipt from an earlier boot isn't ignored if both boots loaded the same image.** Load A, move block 2 to 100, and save B, whose store is slow. Load A again before B lands, move block 3 to 100, queue a write to it, and save without storing. Confirming B's receipt starts the write at 100, and leaves no save due. A load of A and B then has block 3 at 3, and block 2 at 100. So the write is lost, and block 2 reads block 3's data. It takes a receipt that outlives a restart, but any restart with no change stored since the last load is such a boot. Should each boot have to use a new number?
3. **A go-ahead from before a restart commits a new remap.** Get a go-ahead from 2 to 100, and load A. A write to block 2 completes, and a new remap of it gets 100. `commit` takes the old go-ahead, whose copy lacks that write, though rule 9 asks for the remap's own. README.md's example keeps one number for every boot. A new number for each would make this, and gap 2, a panic.
4. **Losing the newest confirmed image brings back stale data.** Move block 2 to 100, confirm B, and flip one of B's bits. A load of A and B has block 2 at 2 and all 4 spares free. As in gap 1, nothing says that a slot was damaged.
5. **An image of another array, or from before a first boot, can win.** With block 2 moved in B, add an image of the same geometry in which blocks 5 and 6 were moved and saved in turn. The load takes that one, so block 2 is at 2, and block 5 is at 100, which has block 2's data.
6. **A power cut during the very first store stops every later boot** of README.md's example. The load fails with `[damaged, blank]`, and the example only starts afresh if every slot is blank.
7. **A bad spare is handed out if the power is cut before its retirement is saved.** Retire 100, and load A. The next remap gets 100. Rule 4 makes no exception for this.
8. **The command that was hurried last can start nearly last, and hold up one that was hurried before it.** Tags 0 to 5 write block 10, tag 6 reads it, and tag 7 reads block 20. Hurry 7 and then 6. They start in the order 0 to 7, so six writes that nobody hurried pass tag 7. A read doesn't pass another read of its block either. This is the open question in NOTES.md.
9. **Hurrying can slow or starve other commands.** Behind 65,535 held commands, hurrying the one that's already first takes the next `dispatch` from 0.15 µs to 81 µs. README.md allows that, but NOTES.md says that a hurry "makes no other command dearer". And a write was still queued after a million reads had been hurried past it.

## 2027-01-07, a second review, at 3ae8471
**No bug found.** This one looked where the first didn't: at other builds, images from another writer, the largest array, and what happens to firmware that follows README.md's advice.

### What was tried
- Two million calls against a model in Python, at depths up to 1,025 and with up to 600 spares. Every answer matched in seven builds: optimized, `--dev`, `--min`, `--no-avx512`, JavaScript, Wasm, and a release of a user's project that added the package. No build for another processor was run.
- That model writes images from README.md's layout, with zlib. All 41,552 saves matched it byte for byte, into buffers at offsets from 0 to 63. So did the choice or the refusal in 1,520 loads, with tables that break the rules, one image after another in a slot, ties, and boot numbers around 2⁶³ and 2⁶⁴.
- 23,192 images that had one stretch of bytes from another image, or from an erased slot. Each was damaged.
- An array of exactly 2³² blocks, through a first boot, remaps, a save, a load and a commit to the last address. It took 23 s and 16 GiB. Ten million spares, a depth of ten million, and 200,000 bad blocks in regular strides and orders each took under 1 s.
- Twenty-three more ways to drop or open a `Remap` or a `GoAhead`, such as by a box, a deque, a task, a failure, a `break` or a `Loaded`. None compiles.
- A user's own `claim never allocates` and `claim never frees` around the calls on the dispatch path. Both are proved.

### More gaps for the owner to decide
The controller's answers in each were seen, and the worst is first. They start as those above do, and B is the image that has block 2 moved to 100.

10. **Nothing says to keep a retired block's data until its move is confirmed.** A write to block 2 completes, and its remap commits. `state(2)` is now `retired`, so firmware may erase the block to mark it bad. Cut the power before B is stored. The load takes A, sends a read of block 2 to the erased block, and gives 100, which has the only copy, to the next remap. The newest confirmed image survived, as rule 12 asks. Should README.md warn of this?
11. **Retrying a failed write puts it after newer ones.** Tag 0 is writing block 2, and a read (tag 1) and a newer write (tag 2) of the same page are queued. Tag 0 fails, so firmware begins a remap, completes the tag and submits it again. After the commit and its image, they start in the order 1, 2, 0, even if tag 0 is hurried. So the read misses the write, and the older data lands last. NOTES.md says that a failed transfer isn't retried, but README.md doesn't, and no call puts a command back in its place. A failed write is a usual way to find a bad block. Should there be such a call?
12. **Storing each image twice, as README.md advises, doesn't cover a power cut between the two stores.** With slots A, A, B and blank, the load takes B and has no save due, so nothing prompts a second copy. A write to block 2 completes at 100. Flip a bit of the one B, and the next load has block 2 at 2. Should firmware be told to store the loaded image again before it dispatches?
13. **Erasing a slot that can't be read, as README.md advises, can destroy the newest confirmed image.** Confirm B, and let it be misread once. The load takes A, and firmware can't tell this from gap 1. If it stops and reads again, block 2 is at 100. If it erases the slot, block 2 is back at 2 for good, without its later writes.
14. **README.md's example gives a used array a fresh table if every slot reads as 0xFF once,** as a chip that isn't answering can. After the example moves block 2 to 101, one such boot sends a write to 2. The next boot finds the other slot's image, and has block 2 at 101 again. The example's test for a new array also passes if it's given no images, as when firmware leaves out the slots that it couldn't read.
15. **A completion that's reported twice can let a copy start under a write.** Tag 0 completes, and is used again for a write to block 2, which starts. That block's remap waits for it. A repeat of the first `complete(0)` is accepted, and the remap gets its go-ahead. README.md allows for late reports of bad blocks and late receipts, but doesn't say that a completion mustn't be repeated.
16. **README.md's steps for a bad reserved spare release writes to the failed block, if that spare was the last.** With 1 spare, queue a write to block 2, begin its remap, and report 100. Cancel, retire 100 and begin again, which is refused as `no_spare`. Block 2 is then `serving`, and the held write starts there. README.md says to decide what to do with such writes, but no call holds or withdraws one, so firmware has to keep its own list of failed blocks and check each dispatch.
