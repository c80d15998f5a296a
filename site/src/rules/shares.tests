import ./estimate { estimate }
import ./fixtures { checked_small_project }

// A request takes 18,594 µs for one word and 20,886 for three.
test "a shared request is paid for by the words a second that each value asks for" {
  checked = checked_small_project()
  expect shares_of(estimate(checked, 0), checked.project.link).map(it => (it.name, it.busy_us)) == [
    ("Pressure", 40 * 20_886 * 8 / 9),
    ("Alarms", 20 * 18_594),
    ("Feed", 5 * 18_594),
    ("Burner", 40 * 20_886 / 9 + 1),
  ]
}
