// What a history makes of a record, for the claims about it.
part of layout

// Whether the history has this version, and the record is one of its listings or blanks.
pub spec fn History.accepts(self, version: Int, record: [u8]) -> Bool {
  at = version - @oldest_version
  0 <= at <= @migrations.size and not layout_among(@migrations, @layout, at).is_unreadable(record)
}

pub spec fn History.is_unreadable(self, record: [u8]) -> Bool {
  @layout.is_unreadable(record) and every it in @migrations { it.before.is_unreadable(record) }
}

pub spec fn History.has_size(self, size: Int) -> Bool {
  @layout.record_size == size or any it in @migrations { it.before.record_size == size }
}

pub spec fn History.is_newest_to_accept(self, version: Int, record: [u8]) -> Bool {
  @accepts(version, record) and every other: Int { other <= version or not @accepts(other, record) }
}

pub spec fn History.change_after(self, version: Int) -> Migration? {
  @migrations.get(version - @oldest_version)
}

// What converting the record at every change from one version to another gives, or none if one of
// them refuses it. `convert` is proved to return a record that's done as it is.
pub spec fn History.replayed(self, record: [u8], from: Int, to: Int) -> [u8]? {
  decreases to - from

  if to <= from { return record }
  earlier = try @replayed(record, from, to - 1)
  migration = try @change_after(to - 1)
  if migration.is_done(earlier) { return earlier }
  if earlier.size > Size.max_items() { return none }  // No real record is so long.
  if migration.convert(earlier) returns converted { converted } else { none }
}

// `updated` is what `update` makes of the record.
pub spec fn History.updates(self, record: [u8], updated: [u8]) -> Bool {
  opaque
  not @layout.is_unreadable(updated)
    and if not @layout.is_unreadable(record) {
      updated == record
    } else {
      record.size <= Size.max_items() and @update(record) returns it and it == updated
    }
}

pub spec fn History.can_update(self, record: [u8]) -> Bool {
  opaque
  record.size <= Size.max_items() and @update(record) returns _
}

pub spec fn History.refuses(self, record: [u8], refusal: Refusal) -> Bool {
  opaque
  record.size <= Size.max_items() and @update(record) fails refusal
}

// A tag that's been retired is never used again.
proof fn is_kept_or_retired(history: History, record: [u8], from: Int, to: Int) {
  require history.accepts(from, record), not are_zeros(record)
  require from <= to <= history.oldest_version + history.migrations.size
  decreases to - from

  spec layout = layout_among(history.migrations, history.layout, to - history.oldest_version)
  claim layout.is_outdated(record)
    or (history.accepts(to, record) and history.replayed(record, from, to) == record)

  if from < to {
    is_kept_or_retired(history, record, from, to - 1)
    keeps_or_retires(history.migrations[to - history.oldest_version - 1], record)
  }
}

proof fn keeps_or_retires(migration: Migration, record: [u8]) {
  claim if migration.before.is_outdated(record) { migration.layout.is_outdated(record) }
  claim if migration.before.category_at(record) is not none {
    migration.layout.is_outdated(record) or migration.is_done(record)
  }
}

// No change touches a listing between two versions that both accept it.
proof fn stays_while_accepted(history: History, record: [u8], from: Int, to: Int) {
  require history.accepts(from, record), history.accepts(to, record), not are_zeros(record)
  claim history.replayed(record, from, to) == record

  if from < to { is_kept_or_retired(history, record, from, to) }
}

// Histories that have the same changes between two versions convert a record alike.
pub proof fn replay_alike(history: History, other: History, record: [u8], from: Int, to: Int) {
  require every version in from..to {
    identical(history.change_after(version), other.change_after(version))
  }

  decreases to - from
  claim history.replayed(record, from, to) == other.replayed(record, from, to)

  if from < to { replay_alike(history, other, record, from, to - 1) }
}

// A listing that's been refused gets no further.
proof fn stays_refused(history: History, record: [u8], from: Int, stop: Int, to: Int) {
  require from <= stop <= to, history.replayed(record, from, stop) is none
  decreases to - stop
  claim history.replayed(record, from, to) is none

  if stop < to { stays_refused(history, record, from, stop, to - 1) }
}
