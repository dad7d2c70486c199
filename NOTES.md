# Notes

## Open questions about the spec
- **Should `retire_spare` also tell a reserved spare from a retired block?** A report is taken to be a call of `begin_remap`. `retire_spare` refuses both as `NotAFreeSpare`, so a caller that sends a bad spare straight there, and ignores the refusal, can commit onto it. The alternative is to give it the same errors, which would change its callers.

## Rules that must always hold
1. After a remap completes, no queued command addresses the retired block.
2. A command's atomic range is served from one physical block. Once it has started, it finishes there.
3. No two logical blocks share a physical block.
4. A retired block is never handed out as a spare.
5. Looking up a block that was never remapped returns the block itself.
6. The host doesn't notice a remap. No command is lost or run twice, each block's commands start in the order they came, and none starts on a block whose data is being moved.
7. Lookups, dispatch, asking to copy and redirection never touch the heap.
8. A remap ends exactly once. No controller acts on a remap that a differently numbered controller began.
9. A remap commits only after a go-ahead that was given for it, and nothing runs on the failed block between the two.
10. A report of a bad spare never gets the same answer as a report of a retired block.
11. The package needs no grant.

## Other rules
- A remap takes the lowest free spare. A canceled remap's spare may be used again, so erase a spare before copying to it.
- The caller copies a failed block's data to its spare.
- A remap can be canceled at any time, before or after its go-ahead. The go-ahead ends with it.
- A failure is reported by physical address. A second report of a block that's failing or retired is refused, and costs no spare.
- The error for a retired block, a reserved spare or a free spare doesn't depend on how many spares are free.
- A reserved spare can't be retired until its remap is canceled.
- With no spare left, a remap is refused and the block stays in service. The caller decides what to do with its writes.
- A command with no pages is refused, and so is one whose range crosses a block. A refused call changes nothing.
- A failed transfer isn't retried. It finishes where it started, and what to tell the host is up to the caller.
- The table is kept only in memory. After a restart a remapped block looks up as its retired home, unless the caller replays the remaps.
- Several commands may be in flight on one block. They start in order, and it's up to the flash to serve them in that order.
- Both reports list the lowest tag first.
