// Brings a listing of any age up to date, by converting it through each later change in turn.
part of layout

// `reached` is none if no version accepts the record.
pub data Refusal { reason: ListingError, reached: Reached? = none }

// The last version that a listing reached, and its record there. Mend the record with that
// version's layout, and try again.
pub data Reached { version: Version, record: List<u8> }

Refusal is Shown {
  fn text(self) -> Text {
    match @reached {
      some(it) => "the listing can't get past version {it.version}: {@reason}"
      none => "no version accepts the record: {@reason}"
    }
  }
}

// The newest version that accepts the record as it stands.
pub fn History.version_of(self, record: [u8]) -> Version fails ListingError {
  claim fails == @is_unreadable(record)
  claim if succeeds { @is_newest_to_accept(result, record) }

  at = @newest_to_accept(record) else fail @why_unreadable(record)
  @oldest_version + at
}

// Returns the record in the current version. One that's current already is returned as it is.
pub inline fn History.update(self, record: [u8]) -> List<u8> fails Refusal {
  claim if @is_unreadable(record) { fails Refusal { reached: none, .. } }
  claim if not @has_size(record.size) { fails Refusal { reason: :wrong_size, .. } }
  claim if succeeds { not @layout.is_unreadable(result) }
  claim if not @layout.is_unreadable(record) { succeeds and result == record }
  claim if are_zeros(record) and not @is_unreadable(record) { succeeds and are_zeros(result) }

  // These hold for each version that accepts the listing, so whichever one it was written under.
  claim every version: Int {
    if @accepts(version, record) and not are_zeros(record) {
      @replayed(record, version, @current_version()) == if succeeds { some(result) } else { none }
    }
  }

  claim every version: Int {
    if @accepts(version, record) and not are_zeros(record) and fails Refusal { reason, reached } {
      reached is some(it)
        and version <= it.version
        and @replayed(record, version, it.version) == it.record
        and @change_after(it.version) is some(next)
        and next.convert(it.record) fails reason
    }
  }

  if @layout.check_is_unreadable(record) { return @catch_up(record) }
  prove every version: Int {
    if @accepts(version, record) and not are_zeros(record) {
      @replayed(record, version, @current_version()) == record
    }
  } by {
    stays_while_accepted(self, record, version, @current_version())
  }

  copy record
}

// Most listings are current, so this is kept apart from `update`, which is inlined.
fn History.catch_up(self, record: [u8]) -> List<u8> fails Refusal {
  start = @newest_to_accept(record) else fail Refusal { reason: @why_unreadable(record) }
  var updated = copy record
  spec newest = @oldest_version + start
  prove every version: Int {
    if @accepts(version, record) and not are_zeros(record) {
      version <= newest and @replayed(record, version, newest) == record
    }
  } by {
    stays_while_accepted(self, record, version, newest)
  }

  for at in start..@migrations.size {
    invariant @accepts(@oldest_version + at, updated)
    invariant if are_zeros(record) { are_zeros(updated) }
    invariant every version: Int {
      if @accepts(version, record) and not are_zeros(record) {
        @replayed(record, version, @oldest_version + at) == updated
      }
    }

    // Most changes leave most categories alone, and `convert` would copy the record for each.
    if @migrations[at].check_is_done(updated) { continue }
    updated = @migrations[at].convert(updated) catch reason {
      prove every version: Int {
        if @accepts(version, record) and not are_zeros(record) {
          @replayed(record, version, @current_version()) is none
        }
      } by {
        stays_refused(self, record, version, @oldest_version + at + 1, @current_version())
      }

      fail Refusal { reason, reached: Reached { version: @oldest_version + at, record: updated } }
    }
  }

  updated
}

// It starts from the current version, so a current listing costs the same in any history.
fn History.newest_to_accept(self, record: [u8]) -> Size? {
  claim match result {
    some(at) => @is_newest_to_accept(@oldest_version + at, record)
    none => @is_unreadable(record)
  }

  if not @layout.check_is_unreadable(record) { return @migrations.size }
  @migrations.find_last_where(migration => not migration.before.check_is_unreadable(record))
}

fn History.why_unreadable(self, record: [u8]) -> ListingError {
  if @record_sizes().has(record.size) { :unknown_tag } else { :wrong_size }
}

fn History.record_sizes(self) -> List<Size> {
  @migrations.map(migration => migration.before.record_size) + [@layout.record_size]
}
