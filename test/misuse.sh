#!/bin/sh
# Checks that each misuse of a Remap, a GoAhead, a Receipt or a Controller is refused by the
# compiler, and for the right reason. It runs in the package's folder.
set -eu

mkdir -p tmp
program=tmp/misuse.stet
trap 'rm -f "$program"' EXIT

# Writes a program that begins a remap, and goes on with the given lines.
write_program() {
  {
    echo 'import remapper { Controller, Geometry, GoAhead }'
    echo
    echo 'fn main() {'
    echo '  geometry = Geometry { blocks: 4, spares: 2, pages_per_block: 8 }'
    echo '  var controller = Controller.new(geometry, queue_depth: 1, number: 0)'
    echo '  remap = controller.begin_remap(2)'
    printf '  %s\n' "$@"
    echo '}'
  } > "$program"
}

# Takes the error's code, and then the lines that should cause it.
expect_refused() {
  code=$1
  shift
  write_program "$@"
  if output=$(stet check "$program" 2>&1) || ! echo "$output" | grep -q "error: $code:"; then
    printf '%s\n' "This should be refused as $code:" "$(cat "$program")" "$output" >&2
    exit 1
  fi
}

ask=':go_ahead(go_ahead) = controller.start_copy(take remap) else panic("not drained")'
begin_again='again = controller.begin_remap(2) catch e { panic("{e}") }'

# The program is fine if it ends its remap.
write_program 'controller.cancel(take remap)'
stet check "$program"
write_program "$ask" 'controller.commit(take go_ahead)'
stet check "$program"

# A remap can't be dropped: outright, when start_copy hands it back, or when a failure is passed up.
expect_refused not-finished '_ = controller.is_drained(remap)'
expect_refused not-finished '_ = controller.start_copy(take remap)'
expect_refused not-finished 'controller.complete(0)' 'controller.cancel(take remap)'

# It can't be ended twice, or pointed at another spare.
expect_refused use-after-move 'controller.cancel(take remap)' 'controller.cancel(take remap)'
expect_refused unmet-trait 'controller.cancel(copy remap)' 'controller.cancel(take remap)'
expect_refused private-field 'var other = take remap' 'other.spare = 5' 'controller.cancel(take other)'

# A commit needs a go-ahead. Asking whether the block has drained isn't one, and nor is a refusal.
expect_refused type-mismatch 'controller.commit(take remap)'
expect_refused type-mismatch '_ = controller.is_drained(remap)' 'controller.commit(take remap)'
expect_refused type-mismatch \
  ':waiting(unfinished) = controller.start_copy(take remap) else panic("drained")' \
  'controller.commit(take unfinished)'

# A go-ahead can't be forged, dropped, copied, or given another remap.
expect_refused private-field 'controller.commit(GoAhead { remap: take remap })'
expect_refused not-finished "$ask"
expect_refused unmet-trait "$ask" \
  'controller.commit(copy go_ahead)' 'controller.commit(take go_ahead)'
expect_refused private-field "$ask" "$begin_again" \
  'var given = take go_ahead, other = take again' 'swap(edit given.remap, edit other)' \
  'controller.commit(take given)' 'controller.cancel(take other)'

# It ends with its remap, so it can't commit a later one of the same block.
expect_refused use-after-move "$ask" \
  'controller.cancel(take remap)' 'controller.commit(take go_ahead)'
expect_refused use-after-move "$ask" 'controller.cancel(go_ahead.into_remap())' "$begin_again" \
  'controller.commit(take go_ahead)' 'controller.cancel(take again)'

# A copy of the controller could end the remap, and leave the original's block held for good.
expect_refused unmet-trait 'var other = copy controller' 'other.cancel(take remap)'
expect_refused use-after-move \
  'var other = controller' 'other.cancel(take remap)' '_ = controller.dispatch()'

# A receipt can't be forged, or changed to suit another controller or a later table.
end='controller.cancel(take remap)'
buffer='var buffer = List.filled(remapper.image_size(geometry), u8(0))'
save='var receipt = controller.save(edit buffer)'
expect_refused private-field "$end" 'controller.confirm(remapper.Receipt { number: 0 })'
expect_refused private-field "$end" "$buffer" "$save" \
  'receipt.number = 1' 'controller.confirm(receipt)'
expect_refused private-field "$end" "$buffer" "$save" \
  'receipt.saved.move += 1' 'controller.confirm(receipt)'

# The remaps that a load hands back have to be ended too.
expect_refused not-finished "$end" 'loaded = Controller.load(geometry, 1, 0, [])' \
  'remapper.Loaded { taken, .. } = take loaded' 'Console.print("{taken}")'
