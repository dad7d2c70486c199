# Reviews

## 2027-01-07, at 0c54f3c
**No bug found.** Some of the gaps that README.md and NOTES.md name can lose a write with no error. They're listed below for the owner.

### What was tried
- An optimized build against a new model with data on the flash: 30,000 random runs and 9.7 million commands, at depths from 0 to 257. They mixed hurries, several remaps at once, cancels, bad spares, torn saves in three slots, late and repeated receipts, and power cuts. Every order, address, report and read was right, and no completed write was lost.
- Page ranges, tags and addresses at the edge of 32 bits.
- A first boot with a million bad blocks, a load with a million open remaps, and an array of 2³⁰ blocks. Each took under 2 s. 2³² blocks weren't tried.
- Nineteen ways to drop, change or forge a `Remap`, a `GoAhead`, a `Receipt` or a controller's geometry, through lists, maps, generics, `..` and decoding. None compiles.
- slow/install.sh, which passes.

### Gaps for the owner to decide
Each was seen, and the worst is first. Unless it says otherwise, each has 100 blocks, 4 spares, a depth of 8 and the number 0, and starts from a first boot whose image A is confirmed.

1. **A slot that reads as damaged once, and as sound later, loses a write while the newest confirmed image survives.** Use README.md's two-slot example. Move block 2 to 101, save to the other slot, and cut the power before confirming. That slot reads with one bit flipped at the next boot, which takes A and has no save due. A write to block 2 completes at 2. At the boot after that the slot reads correctly, and block 2 is at 101, without the write. Rule 12 makes no exception for this. README.md says to erase a slot that can't be read, but its example doesn't, and a load that succeeds doesn't say that it passed over a damaged one. Should it?
2. **A receipt from an earlier boot isn't ignored if both boots loaded the same image.** Load A, move block 2 to 100, and save B, whose store is slow. Load A again before B lands, move block 3 to 100, queue a write to it, and save without storing. Confirming B's receipt starts the write at 100, and leaves no save due. A load of A and B then has block 3 at 3, and block 2 at 100. So the write is lost, and block 2 reads block 3's data. It takes a receipt that outlives a restart, but any restart with no change stored since the last load is such a boot. Should each boot have to use a new number?
3. **A go-ahead from before a restart commits a new remap.** Get a go-ahead from 2 to 100, and load A. A write to block 2 completes, and a new remap of it gets 100. `commit` takes the old go-ahead, whose copy lacks that write, though rule 9 asks for the remap's own. README.md's example keeps one number for every boot. A new number for each would make this, and gap 2, a panic.
4. **Losing the newest confirmed image brings back stale data.** Move block 2 to 100, confirm B, and flip one of B's bits. A load of A and B has block 2 at 2 and all 4 spares free. As in gap 1, nothing says that a slot was damaged.
5. **An image of another array, or from before a first boot, can win.** With block 2 moved in B, add an image of the same geometry in which blocks 5 and 6 were moved and saved in turn. The load takes that one, so block 2 is at 2, and block 5 is at 100, which has block 2's data.
6. **A power cut during the very first store stops every later boot** of README.md's example. The load fails with `[damaged, blank]`, and the example only starts afresh if every slot is blank.
7. **A bad spare is handed out if the power is cut before its retirement is saved.** Retire 100, and load A. The next remap gets 100. Rule 4 makes no exception for this.
8. **The command that was hurried last can start nearly last, and hold up one that was hurried before it.** Tags 0 to 5 write block 10, tag 6 reads it, and tag 7 reads block 20. Hurry 7 and then 6. They start in the order 0 to 7, so six writes that nobody hurried pass tag 7. A read doesn't pass another read of its block either. This is the open question in NOTES.md.
9. **Hurrying can slow or starve other commands.** Behind 65,535 held commands, hurrying the one that's already first takes the next `dispatch` from 0.15 µs to 81 µs. README.md allows that, but NOTES.md says that a hurry "makes no other command dearer". And a write was still queued after a million reads had been hurried past it.
