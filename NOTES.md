# Notes

## Open questions about the spec
None.

## Rules that must always hold
1. After a remap completes, no queued command addresses the retired block.
2. A command's atomic range is served from one physical block. Once it has started, it finishes there.
3. No two logical blocks share a physical block.
4. A retired block is never handed out as a spare. A load knows only the retirements that its image has.
5. Looking up a block that was never remapped returns the block itself.
6. The host doesn't notice a remap. Whatever is remapped or hurried, no command is lost or started twice, each block's commands start in the order they came, and none starts on a block whose data is being moved.
7. Dispatch starts the first command that isn't held, which is the oldest unless one was hurried. A hurried command takes its block's older commands to the front with it, and starts right after them, even if one of them was hurried before it.
8. Lookups, dispatch, hurrying, asking to copy, redirection, saving and confirming never touch the heap. Held commands make no other command dearer, except that the next dispatch may look at every one of them again after a hurry, a commit, a cancel or the confirmation of a move.
9. A remap ends exactly once. It commits only after a go-ahead that was given for it, and nothing runs on the failed block between the two.
10. A receipt can't be forged, and no controller acts on a remap or a receipt from a differently numbered controller. So README.md requires a new number for every start, and no store under way during a load, and its example complies.
11. A report of a bad spare never gets the same answer as a report of a retired block.
12. With two slots, while the newest confirmed image reads correctly, no power cut loses a completed write, even if the other sometimes reads as unsound. So on a lasting controller no command starts on a block until an image with its latest move is confirmed. After a first boot or a load, no command starts and no go-ahead is given until an image saved since then is.
13. Confirming never releases a block with an open remap, and canceling never releases one whose move is unconfirmed.
14. Loading a saved image gives back exactly the table that was saved, even if an earlier version of the package saved it.
15. No bytes make loading panic, or give two blocks one place. Loading never falls back to a fresh table, and nor does README.md's example. That makes a first boot only when it's told to format, and erases every slot first.
16. The package needs no grant.

## Other rules
- A command with no pages is refused.
- Several commands may be in flight on one block. They start in order, and it's up to the flash to serve them in that order.
- The controller doesn't retry a failed transfer. What to tell the host of a failed read is up to the caller.
- A remap that waits only for a start's first image is drained, and isn't among the waiting remaps.
- `retire_spare` refuses a failing block as one that holds data.
- A controller from `Controller.new` never has a save due.
- A first boot's bad blocks may be listed in any order, and repeats are ignored.
- Any begin, commit, cancel or retirement that succeeds makes a save due, even if it puts the table back as it was.
- A save leaves a buffer that it refuses untouched.
- A receipt may be handed in twice.
- Two images are equals if neither a change nor a restart came between their saves.
- An unsound image is blank if it isn't empty and every byte is 0xFF. It's for another geometry only if it's intact, and otherwise it's damaged.
- A load of no images is refused, with no reasons.
