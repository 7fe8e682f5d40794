// Brings listings of any age up to date, by converting them through each later change in turn.
part of layout

// `reached` is none if no version accepts the record.
pub data Refusal { reason: ListingError, reached: Reached? = none }

// The last version that a listing reached, and its record there. Mend the record with that
// version's layout, and try again.
pub data Reached { version: Version, record: List<u8> }

Refusal is Shown {
  fn text(self) -> Text {
    match @reached {
      some(it) => "the listing can't get past version {it.version}: {@reason}"
      none => "no version accepts the record: {@reason}"
    }
  }
}

// The newest version that accepts the record as it stands.
pub fn History.version_of(self, record: [u8]) -> Version fails ListingError {
  at = @newest_to_accept(record) else fail @why_unreadable(record)
  @oldest_version + at
}

// Returns the record in the current version. One that's current already is returned as it is.
pub fn History.update(self, record: [u8]) -> List<u8> fails Refusal {
  start = @newest_to_accept(record) else fail Refusal { reason: @why_unreadable(record) }
  var updated = copy record
  for at in start..@migrations.size {
    // Most changes leave most categories alone, and `convert` would copy the record for each.
    if @migrations[at].is_current(updated) { continue }
    updated = @migrations[at].convert(updated) catch reason {
      fail Refusal { reason, reached: Reached { version: @oldest_version + at, record: updated } }
    }
  }

  updated
}

// It starts from the current version, so a current listing costs the same in any history.
fn History.newest_to_accept(self, record: [u8]) -> Size? {
  if @layout.accepts(record) { return @migrations.size }
  @migrations.find_last_where(migration => migration.before.accepts(record))
}

fn History.why_unreadable(self, record: [u8]) -> ListingError {
  if @record_sizes().has(record.size) { :unknown_tag } else { :wrong_size }
}

fn History.record_sizes(self) -> List<Size> {
  @migrations.map(migration => migration.before.record_size) + [@layout.record_size]
}
