import ./fixtures { checked_small_project }

test "free words avoid values, forbidden zones and the end of the memory" {
  checked = checked_small_project()
  expect free_words(checked, 1, 100) == 103
  expect free_words(checked, 2, 100) == 109
  expect free_words(checked, 2, 4095) == 1
  expect free_words(checked, 4000, 0) is none
}
