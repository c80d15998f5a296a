import ./fixtures { accepted, with_unused_tags }

test "a new alarm keeps clear of tags" {
  var project = with_unused_tags()
  expect free_alarm_bit(accepted(project)) == (0, 1)
  project.tags[2].tag_type = :number(:int16)
  expect free_alarm_bit(accepted(project)) == (1, 0)
}
