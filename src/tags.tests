test "a tag reads back" (tag: Tag) {
  var record = [u8(7); tag_size]
  write_tag(edit record, tag)
  expect tag_of(record) == tag
}

test "a tag that's blank, repeated or not issued yet is refused" {
  expect Tags.of([2, 1], 2)?.category(1) == 1
  expect Tags.of([2, each(0, 2, 3)], 2) is none
  expect Tags.first(max_tag + 1) is none
}

test "a retired tag is never issued again" {
  tags = Tags.of([1, 5], 6)?.following([none, 1]) else panic("there are tags left")
  expect tags.by_category == [7, 1] and tags.category(5) is none
}
