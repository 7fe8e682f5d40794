// Converts or updates a whole store, which is records of one size that lie end to end.
part of layout

// `index` is the position of the first listing that can't be converted.
pub data Unconvertible { index: Size, reason: ListingError }

Unconvertible is Shown {
  fn text(self) -> Text { "listing {@index} can't be converted: {@reason}" }
}

// Converts records that are stored one after another, in place, and returns how many it rewrote.
// If any of them can't be converted, none is changed. If the record's size changes, listings that
// have been converted already are refused.
//
// `stored_size` is the size that was saved with the records, since their bytes can't settle that.
pub fn Migration.convert_all(self, edit records: List<u8>, stored_size: Size) -> Size
    fails Unconvertible {
  spec stored_count = (old records).size / @before.record_size
  claim if fails { records == old records }

  // A store is only cut at the size that it's given with.
  claim if stored_size != @before.record_size { fails Unconvertible { reason: :wrong_size, .. } }
  claim if succeeds {
    (old records).size == stored_count * stored_size
      and records.size == stored_count * @layout.record_size
      and every index in 0..stored_count { @converts_at(old records, records, index) }
  }

  // None is converted twice.
  claim if succeeds { @are_done(records) }
  claim if @are_done(old records) and not are_zeros(old records) { records == old records }

  // Blanks, and listings that are plain to convert, are accepted.
  claim if stored_size == @before.record_size
      and @are_plain_to_convert(old records)
      and (@before.record_size == @layout.record_size or not @are_done(old records)) {
    succeeds
  }

  old_size = @before.record_size
  new_size = @layout.record_size
  if not @is_safe_to_cut(records, stored_size) {
    fail Unconvertible { index: 0, reason: :wrong_size }
  }

  outdated = @try_all(records)
  if outdated == 0 {
    prove every index in 0..stored_count { @converts_at(records, records, index) } by {
      can_stay(self, record_at(records, old_size, index))
    }

    return 0
  }

  count = records.size / old_size
  records.grow_to(count * new_size, 0)
  var record = List.filled(old_size, u8(0))
  for step in 0..count {
    invariant records.size == count * max(old_size, new_size) and record.size == old_size
    invariant every index in 0..count {
      if has_had_its_turn(step, index, count, new_size > old_size) {
        @converts_at(old records, records, index)
      } else {
        record_at(records, old_size, index) == record_at(old records, old_size, index)
      }
    }

    // Records that grow are converted from the back, so that none is overwritten before its turn.
    index = if new_size > old_size { count - 1 - step } else { step }
    stored = cut_record(records, old_size, index)
    if @check_is_done(stored) {
      proof can_stay(self, stored)
      continue
    }

    spec earlier = records
    record.copy_from(stored)
    @write_converted(record, edit records[index * new_size..(index + 1) * new_size]) catch _ {
      panic("every record has been checked")
    }

    proof overwrites_one(earlier, records, old_size, new_size, count, index)
  }

  spec full = records
  records.truncate(count * new_size)
  prove every index in 0..count {
    record_at(records, new_size, index) == record_at(full, new_size, index)
  }

  outdated
}

// Cut at the old size, resized records can pass for blanks, or even for other listings.
fn Migration.is_safe_to_cut(self, records: [u8], stored_size: Size) -> Bool {
  claim result
    == (stored_size == @before.record_size
      and (stored_size == @layout.record_size or not @are_done(records) or are_zeros(records)))

  if stored_size != @before.record_size { return false }
  if stored_size == @layout.record_size { return true }
  not @layout.check_reads_all(records) or check_are_zeros(records)
}

// Tries the conversions that could fail, without keeping them. Returns how many records need one.
fn Migration.try_all(self, records: [u8]) -> Size fails Unconvertible {
  claim if succeeds { records.size % @before.record_size == 0 }
  claim if succeeds and result == 0 {
    records.is_empty() or (@before.record_size == @layout.record_size and @are_done(records))
  }

  claim if @before.record_size == @layout.record_size and @are_done(records) {
    succeeds and result == 0
  }

  claim if @are_plain_to_convert(records) { succeeds }

  size = @before.record_size
  count = records.size / size
  if records.size % size != 0 { fail Unconvertible { index: count, reason: :wrong_size } }
  var outdated: Size = 0, scratch = List.filled(@layout.record_size, u8(0))
  for index in 0..count {
    invariant (outdated == 0) == every done in 0..index { @is_done(record_at(records, size, done)) }

    record = cut_record(records, size, index)
    if @check_is_done(record) { continue }
    outdated += 1
    if @is_sure_to_convert(record) { continue }
    @write_converted(record, edit scratch) catch reason { fail Unconvertible { index, reason } }
  }

  outdated
}

// `refused` has every refusal, in order. `reads_at_size` means that the bytes are listings at
// another of the history's sizes, as they are once a call has resized them. A nearly empty store
// can read so by chance, so it isn't a size to try again with.
pub type StoreError = refused(List<RefusedRecord>) | reads_at_size(Size)

pub data RefusedRecord { index: Size, refusal: Refusal }

StoreError is Shown {
  fn text(self) -> Text {
    match self {
      :refused(records) => records.map(it => "record {it.index}: {it.refusal}").join("; ")
      :reads_at_size(size) => "the store already reads as records of {size} bytes"
    }
  }
}

// Brings records that are stored one after another up to date, and returns how many it changed. If
// any of them is refused, none is changed.
pub fn History.update_all(self, edit records: List<u8>, stored_size: Size) -> Size
    fails StoreError {
  spec stored_count = if stored_size == 0 { 0 } else { (old records).size / stored_size }
  claim if fails { records == old records }
  claim if succeeds {
    (old records).size == stored_count * stored_size
      and records.size == stored_count * @layout.record_size
      and @layout.reads_all(records)
      and every index in 0..stored_count {
        @updates(
          record_at(old records, stored_size, index),
          record_at(records, @layout.record_size, index),
        )
      }
  }

  // The refusals are those that the records get one at a time, and one for any bytes left over.
  claim if fails StoreError.refused(refused) {
    not refused.is_empty()
      and every it in refused {
        if it.index < stored_count {
          @refuses(record_at(old records, stored_size, it.index), it.refusal)
        } else {
          it.index == stored_count and stored_count * stored_size < (old records).size
        }
      }
      and every index in 0..stored_count {
        @can_update(record_at(old records, stored_size, index))
          or any it in refused { it.index == index }
      }
  }

  // A size that no version has is refused as that, whatever else the bytes could pass for.
  claim if not @has_size(stored_size) and not (old records).is_empty() {
    fails StoreError.refused(refused) and every it in refused { it.refusal.reason == :wrong_size }
  }

  claim if fails StoreError.reads_at_size(size) {
    size != stored_size and @reads_all(old records, size) and not are_zeros(old records)
  }

  // None is converted twice, whatever size is given, and even if the history has changed since.
  claim if @layout.reads_all(old records) and not are_zeros(old records) { records == old records }
  claim every it in @migrations {
    if it.before.record_size != stored_size and it.before.reads_all(old records) {
      are_zeros(old records) or records == old records
    }
  }

  match @judge_size(records, stored_size) {
    :all_current => return 0
    :reads_at_size(size) => fail :reads_at_size(size)
    :cut_as_given => {}
  }

  count = if stored_size == 0 { 0 } else { records.size / stored_size }
  var updated = List<u8>(), refused = List<RefusedRecord>(), changed: Size = 0
  for index in 0..count {
    // Each refusal so far is right,
    invariant every it in refused {
      it.index < index and @refuses(record_at(records, stored_size, it.index), it.refusal)
    }

    // and none has been missed.
    invariant every done in 0..index {
      @can_update(record_at(records, stored_size, done)) or any it in refused { it.index == done }
    }

    invariant if refused.is_empty() {
      updated.size == index * @layout.record_size and every done in 0..index {
        @updates(
          record_at(records, stored_size, done),
          record_at(updated, @layout.record_size, done),
        )
      }
    }

    stored = cut_record(records, stored_size, index)
    record = @update(stored) catch refusal {
      refused.push(RefusedRecord { index, refusal })
      continue
    }

    if record != stored { changed += 1 }
    spec earlier = updated
    updated.extend(record)
    proof if refused.is_empty() { appends_one(earlier, record, updated, index) }
  }

  if count * stored_size < records.size {
    refused.push(RefusedRecord { index: count, refusal: Refusal { reason: :wrong_size } })
  }

  if not refused.is_empty() { fail :refused(refused) }
  records = updated
  changed
}

type SizeVerdict = all_current | reads_at_size(Size) | cut_as_given

// Decides whether it's safe to cut the store at the size that it's given with. At the wrong size,
// listings can pass for blanks, or even for other listings.
fn History.judge_size(self, records: [u8], stored_size: Size) -> SizeVerdict {
  claim match result {
    :all_current => stored_size == @layout.record_size and @layout.reads_all(records)
    :reads_at_size(size) => @has_size(stored_size)
      and size != stored_size
      and @reads_all(records, size)
      and not are_zeros(records)
    :cut_as_given => not @has_size(stored_size)
      or are_zeros(records)
      or (not @layout.reads_all(records) and every it in @migrations {
        it.before.record_size == stored_size or not it.before.reads_all(records)
      })
  }

  // A current store has nothing to lose, even if it happens to read at an old size too.
  if stored_size == @layout.record_size and @layout.check_reads_all(records) { return :all_current }

  // This may be a forgotten version's size, and naming another would invite a wrong cut. Each
  // record is refused anyway.
  sizes = Set.of(@record_sizes())
  if not sizes.has(stored_size) { return :cut_as_given }

  // Blanks read at any size, so they're no evidence.
  if check_are_zeros(records) { return :cut_as_given }

  // The history may have changed since a call resized the store, so every size is tried.
  for size in sizes {
    if size != stored_size and @check_reads_all(records, size) { return :reads_at_size(size) }
  }

  :cut_as_given
}

fn Layout.check_reads_all(self, records: [u8]) -> Bool {
  claim result == @reads_all(records)

  all_records(records, @record_size, record => not @check_is_unreadable(record))
}

fn History.check_reads_all(self, records: [u8], size: Size) -> Bool {
  require size > 0
  claim result == @reads_all(records, size)

  all_records(records, size, record => @newest_to_accept(record) is not none)
}

// Whether the bytes are whole records of this size, and each of them passes the test.
inline fn all_records(records: [u8], size: Size, passes: fn([u8]) -> Bool) -> Bool {
  require size > 0

  if records.size % size != 0 { return false }
  for index in 0..records.size / size {
    if not passes(cut_record(records, size, index)) { return false }
  }

  true
}

inline fn cut_record(records: [u8], size: Size, index: Size) -> [u8] {
  claim result == record_at(records, size, index)

  records[index * size..(index + 1) * size]
}
