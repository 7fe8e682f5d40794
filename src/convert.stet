// Converts listings from one layout to the next.
part of layout

// `index` is the position of the first listing that can't be converted.
pub data Unconvertible { index: Size, reason: ListingError }

Unconvertible is Shown {
  fn text(self) -> Text { "listing {@index} can't be converted: {@reason}" }
}

// `after` is what `record` has to become, if that's a listing of the old layout. It has each value
// that its new category has an attribute for, and no other.
pub spec fn Migration.converts(self, record: [u8], after: [u8]) -> Bool {
  opaque
  if @before.category_at(record) is some(from) and @before.is_sound(record, from) {
    @targets[from] is some(to)
      and @before.carries(record, from, @layout, after, to)
      and @before.carries_groups(record, from, @layout, after, to, [])
  }
}

// If the record needs converting, none of its misplaced values can come with it.
pub spec fn Migration.leaves_misplaced(self, record: [u8]) -> Bool {
  opaque
  if not @is_done(record) and @before.category_at(record) is some(from) {
    @targets[from] is some(to) and @before.leaves_misplaced(record, from, @layout, to)
  }
}

// Whether the record is a listing whose category is still there, whose values fit their new kinds,
// and whose groups can stay as they are.
pub spec fn Migration.is_plain_to_convert(self, record: [u8]) -> Bool {
  @before.category_at(record) is some(from)
    and @before.is_sound(record, from)
    and @targets[from] is some(to)
    and @before.values_fit(record, from, @layout, to)
    and @before.needs_no_new_group(record, from, @layout, to, [])
    and @before.keeps_no_rivals(record, from, @layout, to, [])
}

// A listing that missed its conversion is refused, unless it reads just as it would have after one.
pub proof fn is_never_misread(migration: Migration, record: [u8]) {
  spec (before, after) = (migration.before, migration.layout)
  claim if before.is_outdated(record) { after.is_outdated(record) }
  claim if after.is_outdated(record) { after.is_unreadable(record) }
  claim if before.is_listing(record) {
    after.is_outdated(record) or migration.converts(record, record)
  }

  if before.category_at(record) is some(from)
      and before.is_sound(record, from)
      and migration.plans[from] is :unchanged {
    if migration.targets[from] is some(to) { needs_no_conversion(before, record, from, after, to) }
  }
}

// A converted listing has no group on whose name was that of a rival of one of its groups.
pub proof fn gains_no_rival(
  migration: Migration,
  record: [u8],
  converted: [u8],
  had: Size,
  rival: Size,
) {
  spec (before, after) = (migration.before, migration.layout)

  require migration.converts(record, converted), before.is_listing(record)
  require before.tree().are_rivals(had, rival)

  spec groups = before.tree().groups
  claim before.groups_of(record) returns was
    and after.groups_of(converted) returns now
    and not (was.has(groups[had].name) and now.has(groups[rival].name))

  groups_are_as_tree_says(before)
  if before.category_at(record) is some(from) and before.is_on(record, from, had) {
    prove not before.is_on(record, from, rival)
    prove before.has_rival_on(record, from, before.schema.groups[rival].name)
    prove after.category_at(converted) is some(to) and every group, it in after.schema.groups {
      if it.name == groups[rival].name { not after.is_on(converted, to, group) }
    }
  }
}

// Returns a listing's record in the new layout. It keeps the values and groups that its category
// still has, by the rules of `change_category`. A record that's already converted is returned as it
// is.
pub fn Migration.convert(self, record: [u8]) -> List<u8> fails ListingError {
  claim if succeeds { @converts(record, result) and @leaves_misplaced(record) }
  claim if @is_plain_to_convert(record) { succeeds }
  claim if @before.is_outdated(record) { fails }
  claim if @before.is_unreadable(record) and @layout.is_unreadable(record) { fails }
  claim if succeeds { @is_done(result) }
  claim if @is_done(record) { succeeds and result == record }
  claim if are_zeros(record) and record.size == @before.record_size {
    succeeds and are_zeros(result)
  }

  proof is_never_misread(self, record)
  if @check_is_done(record) { return copy record }
  var converted = List.filled(@layout.record_size, u8(0))
  @write_converted(record, edit converted)
  converted
}

// Converts records that are stored one after another, in place, and returns how many it rewrote.
// If any of them can't be converted, none is changed. If the record's size changes, listings that
// have been converted already are refused.
//
// `stored_size` is the size that was saved with the records, since their bytes can't settle that.
pub fn Migration.convert_all(self, edit records: List<u8>, stored_size: Size) -> Size
    fails Unconvertible {
  spec stored_count = (old records).size / @before.record_size
  claim if fails { records == old records }

  // A store is only cut at the size that it's given with.
  claim if stored_size != @before.record_size { fails Unconvertible { reason: :wrong_size, .. } }
  claim if succeeds {
    (old records).size == stored_count * stored_size
      and records.size == stored_count * @layout.record_size
      and every index in 0..stored_count { @converts_at(old records, records, index) }
  }

  // None is converted twice.
  claim if succeeds { @are_done(records) }
  claim if @are_done(old records) and not are_zeros(old records) { records == old records }

  // Blanks, and listings that are plain to convert, are accepted.
  claim if stored_size == @before.record_size
      and @are_plain_to_convert(old records)
      and (@before.record_size == @layout.record_size or not @are_done(old records)) {
    succeeds
  }

  old_size = @before.record_size
  new_size = @layout.record_size
  if stored_size != old_size { fail Unconvertible { index: 0, reason: :wrong_size } }

  // Cut at the old size, converted records can pass for blanks, or even for other listings.
  if new_size != old_size and @are_converted(records) {
    fail Unconvertible { index: 0, reason: :wrong_size }
  }

  outdated = @try_all(records)
  if outdated == 0 {
    prove every index in 0..stored_count { @converts_at(records, records, index) } by {
      can_stay(self, record_at(records, old_size, index))
    }

    return 0
  }

  count = records.size / old_size
  records.grow_to(count * new_size, 0)
  var record = List.filled(old_size, u8(0))
  for step in 0..count {
    invariant records.size == count * max(old_size, new_size) and record.size == old_size
    invariant every index in 0..count {
      if has_had_its_turn(step, index, count, new_size > old_size) {
        @converts_at(old records, records, index)
      } else {
        record_at(records, old_size, index) == record_at(old records, old_size, index)
      }
    }

    // Records that grow are converted from the back, so that none is overwritten before its turn.
    index = if new_size > old_size { count - 1 - step } else { step }
    stored = records[index * old_size..(index + 1) * old_size]
    prove stored == record_at(old records, old_size, index)
    if @check_is_done(stored) {
      proof can_stay(self, stored)
      continue
    }

    spec earlier = records
    record.copy_from(stored)
    @write_converted(record, edit records[index * new_size..(index + 1) * new_size]) catch _ {
      panic("every record has been checked")
    }

    prove record_at(records, new_size, index) == records[index * new_size..(index + 1) * new_size]
    proof spares_other_records(earlier, records, old_size, new_size, count, index)
  }

  spec full = records
  records.truncate(count * new_size)
  prove every index in 0..count {
    record_at(records, new_size, index) == record_at(full, new_size, index)
  }

  outdated
}

// Whether these are records of the new layout, with at least one listing among them.
fn Migration.are_converted(self, records: [u8]) -> Bool {
  claim if @before.record_size != @layout.record_size {
    result == (@are_done(records) and not are_zeros(records))
  }

  @layout.check_reads_all(records) and not check_are_zeros(records)
}

fn Layout.check_reads_all(self, records: [u8]) -> Bool {
  claim result == @reads_all(records)

  size = @record_size
  if records.size % size != 0 { return false }
  for index in 0..records.size / size {
    record = records[index * size..(index + 1) * size]
    prove record == record_at(records, size, index)
    if @check_is_unreadable(record) { return false }
  }

  true
}

// Tries the conversions that could fail, without keeping them. Returns how many records need one.
fn Migration.try_all(self, records: [u8]) -> Size fails Unconvertible {
  claim if succeeds { records.size % @before.record_size == 0 }
  claim if succeeds and result == 0 {
    records.is_empty() or (@before.record_size == @layout.record_size and @are_done(records))
  }

  claim if @before.record_size == @layout.record_size and @are_done(records) {
    succeeds and result == 0
  }

  claim if @are_plain_to_convert(records) { succeeds }

  size = @before.record_size
  count = records.size / size
  if records.size % size != 0 { fail Unconvertible { index: count, reason: :wrong_size } }
  var outdated: Size = 0, scratch = List.filled(@layout.record_size, u8(0))
  for index in 0..count {
    invariant (outdated == 0) == every done in 0..index { @is_done(record_at(records, size, done)) }

    record = records[index * size..(index + 1) * size]
    prove record == record_at(records, size, index)
    if @check_is_done(record) { continue }
    outdated += 1
    if @is_sure_to_convert(record) { continue }
    @write_converted(record, edit scratch) catch reason { fail Unconvertible { index, reason } }
  }

  outdated
}

fn Migration.is_sure_to_convert(self, record: [u8]) -> Bool {
  proved require record.size == @before.record_size

  @before.tags.category(tag_of(record)) is some(from)
    and @plans[from] is :patch(patch)
    and patch.recasts.is_empty()
    and not @before.has_misplaced_value(record, from)
}

// Whether the record is valid in the new layout as it stands.
fn Migration.check_is_done(self, record: [u8]) -> Bool {
  claim result == @is_done(record)

  not @layout.check_is_unreadable(record)
}

// Overwrites all of `out`.
fn Migration.write_converted(self, record: [u8], edit out: [u8]) fails ListingError {
  require out.size == @layout.record_size
  claim if succeeds {
    @converts(record, out)
      and @leaves_misplaced(record)
      and @is_done(out)
      and not @before.is_outdated(record)
  }

  claim if @before.is_unreadable(record) { fails }
  claim if succeeds and are_zeros(record) { are_zeros(out) }
  claim if @is_plain_to_convert(record)
      or (record.size == @before.record_size and are_zeros(record)) {
    succeeds
  }

  from = @before.category_in(record) else return out.fill(0)
  spec is_sound = @before.is_sound(record, from)
  match @plans[from] {
    :unchanged => {
      out.copy_from(record)
      proof is_never_misread(self, record)
      prove out == record
    }
    :removed => fail :category_removed(@before.schema.scopes[from].name)
    // A patch could make room for a misplaced value, or wipe the one whose bytes it's in.
    :patch(patch) if @before.has_misplaced_value(record, from) =>
      out.copy_from(@before.transfer(record, from, @layout, patch.category))
    :patch(patch) => {
      @apply(patch, from, record, edit out)
      proof if is_sound {
        is_carried_whole(@before, record, from, @layout, out, patch.category)
      }
    }
    :transfer(to) => out.copy_from(@before.transfer(record, from, @layout, to))
  }
}

// Whether the record is a listing of the new layout, or a blank.
pub spec fn Migration.is_done(self, record: [u8]) -> Bool { not @layout.is_unreadable(record) }

pub spec fn Migration.are_done(self, records: [u8]) -> Bool { @layout.reads_all(records) }

pub spec fn Layout.reads_all(self, records: [u8]) -> Bool {
  size = @record_size
  records.size % size == 0 and every index in 0..records.size / size {
    not @is_unreadable(record_at(records, size, index))
  }
}

pub spec fn Migration.are_plain_to_convert(self, records: [u8]) -> Bool {
  size = @before.record_size
  records.size % size == 0 and every index in 0..records.size / size {
    @is_plain_to_convert(record_at(records, size, index))
      or are_zeros(record_at(records, size, index))
  }
}

// The record at this position was readable, and has been converted. If it was a blank, or had been
// converted already, it's as it was.
pub spec fn Migration.converts_at(self, before: [u8], after: [u8], index: Int) -> Bool {
  record = record_at(before, @before.record_size, index)
  converted = record_at(after, @layout.record_size, index)
  @converts(record, converted)
    and @leaves_misplaced(record)
    and @is_done(converted)
    and not @before.is_outdated(record)
    and if @is_done(record) { converted == record } else { not @before.is_unreadable(record) }
    and if are_zeros(record) { are_zeros(converted) }
}

pub spec fn record_at(records: [u8], size: Size, index: Int) -> [u8] {
  opaque
  if 0 <= index and (index + 1) * size <= records.size {
    records[index * size..(index + 1) * size]
  } else {
    []
  }
}

spec fn has_had_its_turn(step: Int, index: Int, count: Int, is_from_back: Bool) -> Bool {
  if is_from_back { index >= count - step } else { index < step }
}

proof fn can_stay(migration: Migration, record: [u8]) {
  require migration.is_done(record)
  claim migration.converts(record, record) and not migration.before.is_outdated(record)

  is_never_misread(migration, record)
}

// Writing one new record spares those that have been written, and those that have yet to be read.
proof fn spares_other_records(
  before: [u8],
  after: [u8],
  old_size: Size,
  new_size: Size,
  count: Size,
  index: Size,
) {
  require index < count, before.size == count * max(old_size, new_size), after.size == before.size
  require every at in 0..after.size {
    index * new_size <= at < (index + 1) * new_size or after[at] == before[at]
  }

  claim every other in 0..count {
    other == index or record_at(after, new_size, other) == record_at(before, new_size, other)
  }

  claim every other in 0..count {
    if if new_size > old_size { other < index } else { other > index } {
      record_at(after, old_size, other) == record_at(before, old_size, other)
    }
  }
}
