// Converts one listing from a layout to the next.
part of layout

// Returns a listing's record in the new layout. It keeps the values and groups that its category
// still has, by the rules of `change_category`. A record that's already converted is returned as it
// is.
pub fn Migration.convert(self, record: [u8]) -> List<u8> fails ListingError {
  claim if succeeds { @converts(record, result) and @leaves_misplaced(record) }
  claim if @is_plain_to_convert(record) { succeeds }
  claim if @before.is_outdated(record) { fails }
  claim if @before.is_unreadable(record) and @layout.is_unreadable(record) { fails }
  claim if succeeds { @is_done(result) }
  claim if @is_done(record) { succeeds and result == record }
  claim if are_zeros(record) and record.size == @before.record_size {
    succeeds and are_zeros(result)
  }

  proof is_never_misread(self, record)
  if @check_is_done(record) { return copy record }
  var converted = List.filled(@layout.record_size, u8(0))
  @write_converted(record, edit converted)
  converted
}

// Whether the record is valid in the new layout as it stands.
fn Migration.check_is_done(self, record: [u8]) -> Bool {
  claim result == @is_done(record)

  not @layout.check_is_unreadable(record)
}

// Overwrites all of `out`.
fn Migration.write_converted(self, record: [u8], edit out: [u8]) fails ListingError {
  require out.size == @layout.record_size
  claim if succeeds {
    @converts(record, out)
      and @leaves_misplaced(record)
      and @is_done(out)
      and not @before.is_outdated(record)
  }

  claim if @before.is_unreadable(record) { fails }
  claim if succeeds and are_zeros(record) { are_zeros(out) }
  claim if @is_plain_to_convert(record)
      or (record.size == @before.record_size and are_zeros(record)) {
    succeeds
  }

  from = @before.category_in(record) else return out.fill(0)
  to = @targets[from] else fail :category_removed(@before.schema.scopes[from].name)
  route = Route { before: @before, from, after: @layout, to }
  if @patch_for(record, from) is some(patch) {
    route.apply(patch, record, edit out)
    proof if @before.is_sound(record, from) { route.is_carried_whole(record, out) }
  } else if @plans[from] is :unchanged {
    out.copy_from(record)
    proof is_never_misread(self, record)
  } else {
    out.copy_from(route.transfer(record))
  }
}

fn Migration.is_sure_to_convert(self, record: [u8]) -> Bool {
  proved require record.size == @before.record_size

  @before.tags.category(tag_of(record)) is some(from)
    and @plans[from] is :patch(patch)
    and patch.recasts.is_empty()
    and @patch_for(record, from) is not none
}

// A patch is only right for a record with no misplaced value, since it could give one a holder, or
// wipe the value whose bytes it's in.
inline fn Migration.patch_for(self, record: [u8], category: Size) -> read Patch? {
  proved require record.size == @before.record_size and category < @plans.size

  :patch(patch) = @plans[category] else return none
  if @before.has_misplaced_value(record, category) { none } else { patch }
}
