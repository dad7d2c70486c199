// What a first boot does with its list of bad blocks.

import remapper { PhysicalBlock }
import ./helpers { first_boot }

with helpers.Numbers = helpers.Counter {}

test "a first boot retires the listed spares, and gives the other listed blocks the rest" {
  controller = first_boot([7, 100, 3, 7])
  expect controller.lookup(3) == 101 and controller.lookup(7) == 102 and controller.lookup(5) == 5
  expect controller.free_spares() == 1
  expect controller.state(each(PhysicalBlock(3), 7, 100)) == :retired
}

test "a first boot is refused for a block outside the array, or else for too few spares" {
  expect first_boot([1, 2, 3, 4, 100]) fails :too_few_spares(1)
  expect first_boot([1, 2, 2, 100, 101, 102, 103, 103]) fails :too_few_spares(2)
  expect first_boot([200, 1, 2, 3, 4, 5, 104]) fails :no_such_block(104)
  expect first_boot([103, 0, 99, 0, 101, 103]).lookup(99) == 102
}
