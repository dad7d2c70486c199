# Notes

## Open questions about the spec
None.

## Rules that must always hold
1. After a remap completes, no queued command addresses the retired block.
2. A command's atomic range is served from one physical block. Once it has started, it finishes there.
3. No two logical blocks share a physical block.
4. A retired block is never handed out as a spare.
5. Looking up a block that was never remapped returns the block itself.
6. The host doesn't notice a remap. No command is lost or run twice, each block's commands start in the order they came, hurried or not, and none starts on a block whose data is being moved.
7. Lookups, dispatch, hurrying, asking to copy and redirection never touch the heap.
8. A remap ends exactly once. No controller acts on a remap that a differently numbered controller began.
9. A remap commits only after a go-ahead that was given for it, and nothing runs on the failed block between the two.
10. A report of a bad spare never gets the same answer as a report of a retired block.
11. The package needs no grant.
12. With two slots, while the newest confirmed image reads correctly, no power cut loses a completed write, even if the other sometimes reads as unsound. So on a lasting controller no command starts on a block until an image with its latest move is confirmed. After a first boot or a load, no command starts and no go-ahead is given until an image saved since then is.
13. Confirming never releases a block with an open remap, and canceling never releases one whose move is unconfirmed.
14. Loading a saved image gives back exactly the table that was saved, even if an earlier version of the package saved it.
15. No bytes make loading panic, or give two blocks one place. Loading never falls back to a fresh table, and nor does README.md's example. That makes a first boot only when it's told to format, and erases every slot first.
16. A receipt can't be forged, and no controller acts on one from a differently numbered controller. So README.md requires a new number for every start, and no store under way during a load, and its example complies.
17. Saving and confirming never touch the heap, and make no command dearer, however many are held.
18. Hurrying loses no command, and starts none twice.
19. With nothing hurried, dispatch starts the oldest command that isn't held.
20. A hurried command takes its block's older commands to the front with it, and starts right after them, even if one of them was hurried before it.

## Other rules
- A remap takes the lowest free spare. A canceled remap's spare may be used again, so erase a spare before copying to it.
- The caller copies a failed block's data to its spare.
- A remap can be canceled at any time, before or after its go-ahead. The go-ahead ends with it.
- A failure is reported by physical address. A second report of a block that's failing or retired is refused, and costs no spare.
- The error for a retired block, a reserved spare or a free spare doesn't depend on how many spares are free.
- A reserved spare can't be retired until its remap is canceled.
- With no spare left, a remap is refused and the block stays in service. The caller decides what to do with its writes.
- A command with no pages is refused, and so is one whose range crosses a block. A refused call changes nothing.
- A hurried command goes to the front of the queue, behind only its own block's older commands. So the one that was hurried last goes first, unless they share a block. The commands that it passes keep their order.
- A command can be hurried again, or when it's already first. The tag's next command joins the back of the queue.
- A hurry starts nothing, releases nothing and makes no save due. A held command can be hurried, and keeps its new place until it's released.
- A hurry is refused if the tag isn't less than the queue's depth, is idle, or is in flight. It takes time in proportion to the queue's depth, and makes no other command dearer.
- The controller doesn't retry a failed transfer, which finishes where it started. README.md has the steps for a failed write. What to tell the host of a failed read is up to the caller.
- A refusal to retire a spare says why: no such block, already retired, reserved (naming the failed physical block), or holding data. A failing block holds data.
- A controller from `Controller.new` keeps its table only in memory. It refuses to save, never has a save due, and releases a block's commands at the commit.
- A first boot retires the listed spares, and then gives each other listed block, lowest first, the lowest free spare. Repeats are ignored. A list is refused for its lowest block outside the array, or else for the number of good spares that are missing.
- A save is due from a first boot or a load, and from any begin, commit, cancel or retirement that succeeds, until an image saved after that is confirmed.
- An image takes at most 64 bytes, plus 8 a spare. A save takes time in proportion to the spares, leaves the rest of a longer buffer alone, and refuses a shorter one untouched.
- A receipt may be dropped, or handed in late or twice.
- A receipt that has the controller's number but is from an earlier boot is ignored. Two controllers of one number that started alike, by first boots or from one boot's images, can't be told apart.
- Loading takes the newest sound image, or the first of equals. Two images are equals if neither a change nor a restart came between their saves. An image that's saved after a load is newer than every image of the boot that was loaded.
- Loading hands back the open remaps by their failed physical blocks, lowest first.
- A slot is blank only if it isn't empty and every byte is 0xFF.
- An unsound image is blank, intact but for another geometry, or else damaged. A load of no images is refused, with no reasons.
- Several commands may be in flight on one block. They start in order, and it's up to the flash to serve them in that order.
- A remap that waits only for a start's first image is drained, and isn't among the waiting remaps.
- Both reports list the lowest tag first.
