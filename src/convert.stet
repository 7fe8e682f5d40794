// Converts listings from one layout to the next.
part of layout

// `index` is the position of the first listing that can't be converted.
pub data Unconvertible { index: Size, reason: ListingError }

Unconvertible is Shown {
  fn text(self) -> Text { "listing {@index} can't be converted: {@reason}" }
}

// `after` is what `record` has to become, if that's a listing of the old layout. It has each value
// that its new category has an attribute for, and no other.
pub spec fn Migration.converts(self, record: [u8], after: [u8]) -> Bool {
  opaque
  if @before.category_at(record) is some(from) and @before.is_sound(record, from) {
    @targets[from] is some(to)
      and @before.carries(record, from, @layout, after, to)
      and @before.carries_groups(record, from, @layout, after, to, [])
  }
}

// Whether the record is a listing whose category is still there, whose values fit their new kinds,
// and whose groups can stay as they are.
pub spec fn Migration.is_plain_to_convert(self, record: [u8]) -> Bool {
  @before.category_at(record) is some(from)
    and @before.is_sound(record, from)
    and @targets[from] is some(to)
    and @before.values_fit(record, from, @layout, to)
    and @before.needs_no_new_group(record, from, @layout, to, [])
    and @before.keeps_no_rivals(record, from, @layout, to, [])
}

// A listing that missed its conversion is refused, unless it reads just as it would have after one.
pub proof fn is_never_misread(migration: Migration, record: [u8]) {
  spec (before, after) = (migration.before, migration.layout)
  claim if before.is_outdated(record) { after.is_outdated(record) }
  claim if before.is_listing(record) {
    after.is_outdated(record) or migration.converts(record, record)
  }

  if before.category_at(record) is some(from)
      and before.is_sound(record, from)
      and migration.plans[from] is :unchanged {
    prove migration.targets[from] is not none
    if migration.targets[from] is some(to) { needs_no_conversion(before, record, from, after, to) }
  }
}

// Returns a listing's record in the new layout. It keeps the values and groups that its category
// still has, by the rules of `change_category`. A record that's already converted is returned as it
// is.
pub fn Migration.convert(self, record: [u8]) -> List<u8> fails ListingError {
  claim if succeeds { @converts(record, result) }
  claim if @is_plain_to_convert(record) { succeeds }

  proof is_never_misread(self, record)
  if @is_current(record) { return copy record }
  var converted = List.filled(@layout.record_size, u8(0))
  @write_converted(record, edit converted)
  converted
}

// Converts records that are stored one after another, in place, and returns how many it rewrote.
// If any of them can't be converted, none is changed. If the record's size changes, listings that
// have been converted already are refused.
pub fn Migration.convert_all(self, edit records: List<u8>) -> Size fails Unconvertible {
  claim if fails { records == old records }

  old_size = @before.record_size
  new_size = @layout.record_size

  // Cut at the old size, converted records can pass for blanks, or even for other listings.
  if new_size != old_size and @are_converted(records) {
    fail Unconvertible { index: 0, reason: :wrong_size }
  }

  outdated = @check_all(records)
  if outdated == 0 { return 0 }

  count = records.size / old_size
  records.grow_to(count * new_size, 0)
  var record = List.filled(old_size, u8(0))
  for step in 0..count {
    // Records that grow are converted from the back, so that none is overwritten before its turn.
    index = if new_size > old_size { count - 1 - step } else { step }
    stored = records[index * old_size..(index + 1) * old_size]
    if @is_current(stored) { continue }
    record.copy_from(stored)
    @write_converted(record, edit records[index * new_size..(index + 1) * new_size]) catch _ {
      panic("every record has been checked")
    }
  }

  records.truncate(count * new_size)
  outdated
}

// Whether these are records of the new layout, with at least one listing among them.
fn Migration.are_converted(self, records: [u8]) -> Bool {
  size = @layout.record_size
  if records.size % size != 0 { return false }
  for index in 0..records.size / size {
    record = records[index * size..(index + 1) * size]
    if @layout.tags.category(tag_of(record)) is none and not is_all_zeros(record) { return false }
  }

  not is_all_zeros(records)
}

fn is_all_zeros(bytes: [u8]) -> Bool { bytes.all(byte => byte == 0) }

// Tries the conversions that could fail, without keeping them. Returns how many records need one.
fn Migration.check_all(self, records: [u8]) -> Size fails Unconvertible {
  size = @before.record_size
  count = records.size / size
  if records.size % size != 0 { fail Unconvertible { index: count, reason: :wrong_size } }
  var outdated: Size = 0, scratch = List.filled(@layout.record_size, u8(0))
  for index in 0..count {
    record = records[index * size..(index + 1) * size]
    if @is_current(record) { continue }
    outdated += 1
    if @is_sure_to_convert(tag_of(record)) { continue }
    @write_converted(record, edit scratch) catch reason { fail Unconvertible { index, reason } }
  }

  outdated
}

fn Migration.is_sure_to_convert(self, tag: Tag) -> Bool {
  @before.tags.category(tag) is some(from)
    and @plans[from] is :patch(patch)
    and patch.recasts.is_empty()
}

// Whether the record is valid in the new layout as it stands.
fn Migration.is_current(self, record: [u8]) -> Bool {
  if record.size != @layout.record_size { return false }
  tag = tag_of(record)
  tag == blank or @layout.tags.category(tag) is not none
}

// Overwrites all of `out`.
fn Migration.write_converted(self, record: [u8], edit out: [u8]) fails ListingError {
  require out.size == @layout.record_size
  claim if succeeds { @converts(record, out) }
  claim if @is_plain_to_convert(record) { succeeds }

  from = @before.category_in(record) else {
    // Whatever follows a blank tag would be lost, and it may be listings of another size.
    if not is_all_zeros(record) { fail :unknown_tag }
    return out.fill(0)
  }

  spec is_sound = @before.is_sound(record, from)
  match @plans[from] {
    :unchanged => {
      out.copy_from(record)
      proof is_never_misread(self, record)
      prove out == record
    }
    :removed => fail :category_removed(@before.schema.scopes[from].name)
    :patch(patch) => {
      @apply(patch, from, record, edit out)
      proof if is_sound {
        is_carried_whole(@before, record, from, @layout, out, patch.category)
      }
    }
    :transfer(to) => out.copy_from(@before.transfer(record, from, @layout, to))
  }
}
