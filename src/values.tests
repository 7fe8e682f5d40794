fn stored(kind: Kind, value: Value) -> List<u8> {
  var record = List.filled(kind.width(), u8(7))
  Slot { offset: 0, kind }.store(edit record, value)
  record
}

test "the bytes, worked by hand" {
  expect stored(:boolean, :boolean(true)) == [1]
  expect stored(:uint16, :integer(0x1234)) == [0x34, 0x12]
  expect stored(:int32, :integer(-2)) == [0xfe, 0xff, 0xff, 0xff]
  expect stored(:float64, :float(1.0)) == [0, 0, 0, 0, 0, 0, 0xf0, 0x3f]
  expect stored(:text(4), :text("é")) == [0xc3, 0xa9, 0xff, 0xff]
}

fn reads_back(kind: Kind, value: Value) -> Bool {
  slot = Slot { offset: 1, kind }
  var record = List.filled(kind.width() + 2, u8(7))
  slot.store(edit record, value)
  slot.load(record) == value and record.first() == 7 and record.last() == 7
}

test "each kind of integer holds its whole range, and no more" {
  (kind, low, high) = each(
    (Kind.uint8, 0, 255),
    (Kind.uint16, 0, 65_535),
    (Kind.uint32, 0, 4_294_967_295),
    (Kind.int32, -2_147_483_648, 2_147_483_647),
  )

  expect reads_back(kind, :integer(low)) and reads_back(kind, :integer(high))
  expect not kind.can_hold(:integer(low - 1)) and not kind.can_hold(:integer(high + 1))
  expect not kind.can_hold(:float(1.0)) and not kind.can_hold(:text("1"))
}

test "any Int reads back" (n: Int) { expect reads_back(:int64, :integer(n)) }

test "any text reads back, whether or not it fills its slot" (text: Text, spare: u8) {
  expect reads_back(:text(max(1, text.size + spare)), :text(text))
}

test "a text's capacity counts bytes" {
  expect Kind.text(2).can_hold(:text("é")) and not Kind.text(1).can_hold(:text("é"))
}

test "bytes that aren't a value don't load" {
  expect Slot { offset: 0, kind: :boolean }.load([2]) is none
  expect Slot { offset: 0, kind: :text(2) }.load([0xc3, 0xff]) is none
}
