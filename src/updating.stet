// Brings listings of any age up to date, by converting them through each later change in turn.
part of layout

// `reached` is none if no version accepts the record.
pub data Refusal { reason: ListingError, reached: Reached? = none }

// The last version that a listing reached, and its record there. Mend the record with that
// version's layout, and try again.
pub data Reached { version: Version, record: List<u8> }

Refusal is Shown {
  fn text(self) -> Text {
    match @reached {
      some(it) => "the listing can't get past version {it.version}: {@reason}"
      none => "no version accepts the record: {@reason}"
    }
  }
}

// `refused` has every refusal, in order. `reads_at_size` means that the bytes are listings at
// another of the history's sizes, as they are once a call has resized them. A nearly empty store
// can read so by chance, so it isn't a size to try again with.
pub type StoreError = refused(List<RefusedRecord>) | reads_at_size(Size)

pub data RefusedRecord { index: Size, refusal: Refusal }

StoreError is Shown {
  fn text(self) -> Text {
    match self {
      :refused(records) => records.map(it => "record {it.index}: {it.refusal}").join("; ")
      :reads_at_size(size) => "the store already reads as records of {size} bytes"
    }
  }
}

// The newest version that accepts the record as it stands.
pub fn History.version_of(self, record: [u8]) -> Version fails ListingError {
  claim fails == @is_unreadable(record)
  claim if succeeds { @is_newest_to_accept(result, record) }

  at = @newest_to_accept(record) else fail @why_unreadable(record)
  @oldest_version + at
}

// Returns the record in the current version. One that's current already is returned as it is.
pub fn History.update(self, record: [u8]) -> List<u8> fails Refusal {
  claim if @is_unreadable(record) { fails Refusal { reached: none, .. } }
  claim if not @has_size(record.size) { fails Refusal { reason: :wrong_size, .. } }
  claim if succeeds { not @layout.is_unreadable(result) }
  claim if not @layout.is_unreadable(record) { succeeds and result == record }
  claim if are_zeros(record) and not @is_unreadable(record) { succeeds and are_zeros(result) }

  // These hold for each version that accepts the listing, so whichever one it was written under.
  claim every version: Int {
    if @accepts(version, record) and not are_zeros(record) {
      @replayed(record, version, @current_version()) == if succeeds { some(result) } else { none }
    }
  }

  claim every version: Int {
    if @accepts(version, record) and not are_zeros(record) and fails Refusal { reason, reached } {
      reached is some(it)
        and version <= it.version
        and @replayed(record, version, it.version) == it.record
        and @change_after(it.version) is some(next)
        and next.convert(it.record) fails reason
    }
  }

  start = @newest_to_accept(record) else fail Refusal { reason: @why_unreadable(record) }
  var updated = copy record
  spec newest = @oldest_version + start
  prove every version: Int {
    if @accepts(version, record) and not are_zeros(record) {
      version <= newest and @replayed(record, version, newest) == record
    }
  } by {
    stays_while_accepted(self, record, version, newest)
  }

  for at in start..@migrations.size {
    invariant @accepts(@oldest_version + at, updated)
    invariant if are_zeros(record) { are_zeros(updated) }
    invariant every version: Int {
      if @accepts(version, record) and not are_zeros(record) {
        @replayed(record, version, @oldest_version + at) == updated
      }
    }

    // Most changes leave most categories alone, and `convert` would copy the record for each.
    if @migrations[at].check_is_done(updated) { continue }
    updated = @migrations[at].convert(updated) catch reason {
      prove every version: Int {
        if @accepts(version, record) and not are_zeros(record) {
          @replayed(record, version, @current_version()) is none
        }
      } by {
        stays_refused(self, record, version, @oldest_version + at + 1, @current_version())
      }

      fail Refusal { reason, reached: Reached { version: @oldest_version + at, record: updated } }
    }
  }

  updated
}

// Brings records that are stored one after another up to date, and returns how many it changed. If
// any of them is refused, none is changed.
pub fn History.update_all(self, edit records: List<u8>, stored_size: Size) -> Size
    fails StoreError {
  spec stored_count = if stored_size == 0 { 0 } else { (old records).size / stored_size }
  claim if fails { records == old records }
  claim if succeeds {
    (old records).size == stored_count * stored_size
      and records.size == stored_count * @layout.record_size
      and @layout.reads_all(records)
      and every index in 0..stored_count {
        @updates(
          record_at(old records, stored_size, index),
          record_at(records, @layout.record_size, index),
        )
      }
  }

  // The refusals are those that the records get one at a time, and one for any bytes left over.
  claim if fails StoreError.refused(refused) {
    not refused.is_empty()
      and every it in refused {
        if it.index < stored_count {
          @refuses(record_at(old records, stored_size, it.index), it.refusal)
        } else {
          it.index == stored_count and stored_count * stored_size < (old records).size
        }
      }
      and every index in 0..stored_count {
        @can_update(record_at(old records, stored_size, index))
          or any it in refused { it.index == index }
      }
  }

  // A size that no version has is refused as that, whatever else the bytes could pass for.
  claim if not @has_size(stored_size) and not (old records).is_empty() {
    fails StoreError.refused(refused) and every it in refused { it.refusal.reason == :wrong_size }
  }

  claim if fails StoreError.reads_at_size(size) {
    size != stored_size and @reads_all(old records, size) and not are_zeros(old records)
  }

  // None is converted twice, whatever size is given, and even if the history has changed since.
  claim if @layout.reads_all(old records) and not are_zeros(old records) { records == old records }
  claim every it in @migrations {
    if it.before.record_size != stored_size and it.before.reads_all(old records) {
      are_zeros(old records) or records == old records
    }
  }

  if stored_size == @layout.record_size and @layout.check_reads_all(records) { return 0 }

  // Cut at the wrong size, listings can pass for blanks, or even for other listings. The history
  // may have changed since the call that resized them, so it isn't enough to try the current size.
  // A size that no version has may be a forgotten one's, and naming another would lead to that cut.
  if @record_sizes().has(stored_size) and @other_size_of(records, stored_size) is some(size) {
    fail :reads_at_size(size)
  }

  // From here on, a current store has a size that no version has. Saying so speeds the proof up.
  prove if @layout.reads_all(records) and not are_zeros(records) { not @has_size(stored_size) }

  count = if stored_size == 0 { 0 } else { records.size / stored_size }
  var updated = List<u8>(), refused = List<RefusedRecord>(), changed: Size = 0
  for index in 0..count {
    // Each refusal so far is right,
    invariant every it in refused {
      it.index < index and @refuses(record_at(records, stored_size, it.index), it.refusal)
    }

    // and none has been missed.
    invariant every done in 0..index {
      @can_update(record_at(records, stored_size, done)) or any it in refused { it.index == done }
    }

    invariant if refused.is_empty() {
      updated.size == index * @layout.record_size and every done in 0..index {
        @updates(
          record_at(records, stored_size, done),
          record_at(updated, @layout.record_size, done),
        )
      }
    }

    stored = records[index * stored_size..(index + 1) * stored_size]
    prove stored == record_at(records, stored_size, index)
    record = @update(stored) catch refusal {
      refused.push(RefusedRecord { index, refusal })
      continue
    }

    if record != stored { changed += 1 }
    spec earlier = updated
    updated.extend(record)
    proof if refused.is_empty() { appends_one(earlier, record, updated, index) }
  }

  if count * stored_size < records.size {
    refused.push(RefusedRecord { index: count, refusal: Refusal { reason: :wrong_size } })
  }

  if not refused.is_empty() { fail :refused(refused) }
  records = updated
  changed
}

// Another size at which the history accepts every record, with at least one listing among them.
fn History.other_size_of(self, records: [u8], stored_size: Size) -> Size? {
  claim if result is some(size) {
    size != stored_size and @reads_all(records, size) and not are_zeros(records)
  }

  claim if result is none and not are_zeros(records) {
    every at in 0..=@migrations.size {
      size = layout_among(@migrations, @layout, at).record_size
      size == stored_size or not @reads_all(records, size)
    }
  }

  if check_are_zeros(records) { return none }
  for size in Set.of(@record_sizes()) {
    if size != stored_size and @check_reads_all(records, size) { return size }
  }

  none
}

fn History.check_reads_all(self, records: [u8], size: Size) -> Bool {
  require size > 0
  claim result == @reads_all(records, size)

  if records.size % size != 0 { return false }
  for index in 0..records.size / size {
    record = records[index * size..(index + 1) * size]
    prove record == record_at(records, size, index)
    if @newest_to_accept(record) is none { return false }
  }

  true
}

// It starts from the current version, so a current listing costs the same in any history.
fn History.newest_to_accept(self, record: [u8]) -> Size? {
  claim match result {
    some(at) => @is_newest_to_accept(@oldest_version + at, record)
    none => @is_unreadable(record)
  }

  if not @layout.check_is_unreadable(record) { return @migrations.size }
  @migrations.find_last_where(migration => not migration.before.check_is_unreadable(record))
}

fn History.why_unreadable(self, record: [u8]) -> ListingError {
  if @record_sizes().has(record.size) { :unknown_tag } else { :wrong_size }
}

fn History.record_sizes(self) -> List<Size> {
  @migrations.map(migration => migration.before.record_size) + [@layout.record_size]
}
