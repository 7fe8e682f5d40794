// The kinds of value that an attribute can hold, and how each is stored in its bytes.
//
// Numbers are little-endian and unaligned. Text is UTF-8, and is padded to its capacity.

// UTF-8 never uses this byte, so text needs neither a length nor a forbidden character.
const padding: u8 = 0xff

// The most bytes that a text can have. The upper limit keeps the search's costs from overflowing.
pub type Capacity = Int where 1 <= it <= 1 << 24

pub type Kind = boolean | uint8 | uint16 | uint32 | int32 | int64 | float64 | text(Capacity)

// A text is borrowed from the record that it was read from.
pub type Value = boolean(Bool) | integer(Int) | float(F64) | text(Str)

// The number of bytes that an attribute of this kind takes.
pub fn Kind.width(self) -> Capacity {
  match self {
    :boolean | :uint8 => 1
    :uint16 => 2
    :uint32 | :int32 => 4
    :int64 | :float64 => 8
    :text(capacity) => capacity
  }
}

pub fn Kind.can_hold(self, value: Value) -> Bool {
  match (self, value) {
    (:boolean, :boolean(_)) | (:int64, :integer(_)) | (:float64, :float(_)) => true
    (:uint8, :integer(n)) => 0 <= n <= 0xff
    (:uint16, :integer(n)) => 0 <= n <= 0xffff
    (:uint32, :integer(n)) => 0 <= n <= 0xffff_ffff
    (:int32, :integer(n)) => -0x8000_0000 <= n <= 0x7fff_ffff
    (:text(capacity), :text(text)) => text.size <= capacity
    else => false
  }
}

// An attribute's place in a record.
pub data Slot { offset: Size, kind: Kind }

pub fn Slot.end(self) -> Int { @offset + @kind.width() }

pub fn Slot.overlaps(self, other: Slot) -> Bool { @offset < other.end() and other.offset < @end() }

pub spec fn Slot.is_clear_of(self, other: Slot) -> Bool {
  @end() <= other.offset or other.end() <= @offset
}

// The value in the slot's bytes, or none if they aren't one.
pub spec fn Slot.value_in(self, record: [u8]) -> Value? {
  if @end() <= record.size { decoded(@kind, record[@offset..@end()]) } else { none }
}

spec fn decoded(kind: Kind, bytes: [u8]) -> Value? {
  opaque
  if bytes.size != kind.width() { return none }
  match kind {
    :boolean => if bytes[0] <= 1 { :boolean(bytes[0] == 1) } else { none }
    :uint8 => :integer(bytes[0])
    :uint16 => :integer(bytes.load_le16(0))
    :uint32 => :integer(bytes.load_le32(0))
    :int32 => :integer(i32.wrap(bytes.load_le32(0)))
    :int64 => :integer(Int.wrap(bytes.load_le64(0)))
    :float64 => :float(F64.from_bits(bytes.load_le64(0)))
    :text(_) => :text(try bytes[..bytes.find_or_end(padding)].utf8())
  }
}

// Returns none if the bytes aren't a value of the slot's kind.
pub inline fn Slot.load(self, record: [u8]) -> Value? {
  require @end() <= record.size
  claim identical(result, @value_in(record))
  claim if result is some(value) { @kind.can_hold(value) }

  match @kind {
    :boolean => if record[@offset] <= 1 { :boolean(record[@offset] == 1) } else { none }
    :uint8 => :integer(record[@offset])
    :uint16 => :integer(record.load_le16(@offset))
    :uint32 => :integer(record.load_le32(@offset))
    :int32 => :integer(i32.wrap(record.load_le32(@offset)))
    :int64 => :integer(Int.wrap(record.load_le64(@offset)))
    :float64 => :float(F64.from_bits(record.load_le64(@offset)))
    :text(_) => {
      padded = record[@offset..@end()]
      :text(try padded[..padded.find_or_end(padding)].utf8())
    }
  }
}

pub inline fn Slot.store(self, edit record: [u8], value: Value) {
  require @end() <= record.size, @kind.can_hold(value)
  claim every i in 0..record.size { @offset <= i < @end() or record[i] == (old record)[i] }
  claim identical(@value_in(record), some(value))

  match value {
    :boolean(is_true) => record[@offset] = u8(Int(is_true))
    :integer(n) => match @kind.width() {
      1 => record[@offset] = u8(n)
      2 => record.store_le16(@offset, u16(n))
      4 => record.store_le32(@offset, u32.wrap(n))
      else => record.store_le64(@offset, u64.wrap(n))
    }
    :float(x) => record.store_le64(@offset, x.bits())
    :text(text) => {
      record[@offset..@offset + text.size].copy_from(text.bytes)
      record[@offset + text.size..@end()].fill(padding)
    }
  }
}

pub fn Slot.erase(self, edit record: [u8]) {
  claim every i in 0..record.size {
    record[i] == if @offset <= i < @end() { 0 } else { (old record)[i] }
  }

  record[@offset..@end()].fill(0)
}
