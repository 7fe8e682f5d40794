// What a store holds, for the claims in store.stet, and the lemmas that their proofs use.
part of layout

pub spec fn record_at(records: [u8], size: Size, index: Int) -> [u8] {
  opaque
  if 0 <= index and (index + 1) * size <= records.size {
    records[index * size..(index + 1) * size]
  } else {
    []
  }
}

pub spec fn Layout.reads_all(self, records: [u8]) -> Bool {
  size = @record_size
  records.size % size == 0 and every index in 0..records.size / size {
    not @is_unreadable(record_at(records, size, index))
  }
}

// Whether the bytes are whole records of this size, and some version accepts each of them.
pub spec fn History.reads_all(self, records: [u8], size: Size) -> Bool {
  size > 0 and records.size % size == 0 and every index in 0..records.size / size {
    not @is_unreadable(record_at(records, size, index))
  }
}

pub spec fn Migration.are_done(self, records: [u8]) -> Bool { @layout.reads_all(records) }

pub spec fn Migration.are_plain_to_convert(self, records: [u8]) -> Bool {
  size = @before.record_size
  records.size % size == 0 and every index in 0..records.size / size {
    @is_plain_to_convert(record_at(records, size, index))
      or are_zeros(record_at(records, size, index))
  }
}

// The record at this position was readable, and has been converted. If it was a blank, or had been
// converted already, it's as it was.
pub spec fn Migration.converts_at(self, before: [u8], after: [u8], index: Int) -> Bool {
  record = record_at(before, @before.record_size, index)
  converted = record_at(after, @layout.record_size, index)
  @converts(record, converted)
    and @leaves_misplaced(record)
    and @is_done(converted)
    and not @before.is_outdated(record)
    and if @is_done(record) { converted == record } else { not @before.is_unreadable(record) }
    and if are_zeros(record) { are_zeros(converted) }
}

spec fn has_had_its_turn(step: Int, index: Int, count: Int, is_from_back: Bool) -> Bool {
  if is_from_back { index >= count - step } else { index < step }
}

// Writing one new record spares those that have been written, and those that have yet to be read.
proof fn overwrites_one(
  before: [u8],
  after: [u8],
  old_size: Size,
  new_size: Size,
  count: Size,
  index: Size,
) {
  require index < count, before.size == count * max(old_size, new_size), after.size == before.size
  require every at in 0..after.size {
    index * new_size <= at < (index + 1) * new_size or after[at] == before[at]
  }

  claim record_at(after, new_size, index) == after[index * new_size..(index + 1) * new_size]
  claim every other in 0..count {
    other == index or record_at(after, new_size, other) == record_at(before, new_size, other)
  }

  claim every other in 0..count {
    if if new_size > old_size { other < index } else { other > index } {
      record_at(after, old_size, other) == record_at(before, old_size, other)
    }
  }
}

proof fn appends_one(before: [u8], record: [u8], after: [u8], count: Size) {
  require record.size <= Size.max_items(), before.size == count * record.size
  require after == before + record
  claim record_at(after, record.size, count) == record
  claim every index in 0..count {
    record_at(after, record.size, index) == record_at(before, record.size, index)
  }
}
