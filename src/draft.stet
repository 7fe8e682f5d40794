// Every layout is put together here, whether it's new, evolved or loaded.
part of layout

// A layout without its tags. A change needs one to tell which categories can keep theirs.
type Draft { record_size: Size, sizing: Sizing, schema: Schema, slots: List<Slot>, flags: Flags }
  claim fit_together(@record_size, @sizing, @schema, @slots, @flags)

// `starts` has each attribute's offset in the record. Returns none if two attributes that can
// appear together share a byte.
fn Draft.new(
  record_size: Size,
  sizing: Sizing,
  take schema: Schema,
  starts: [Size],
  take flags: Flags,
) -> Draft? {
  proved require flags.suit(schema) and start_within(schema, starts, record_size - flags.byte_count)
  proved require if sizing is :fixed(size) { record_size == size }

  slots =
    List.filled_by(starts.size, id => Slot { offset: starts[id], kind: schema.attributes[id].kind })
  if not overlap.is_overlap_free(schema, slots) { return none }
  Draft { record_size, sizing, schema, slots, flags }
}

// The search's offsets don't count the tag.
inline fn Draft.packed(
  record_size: Size,
  sizing: Sizing,
  take schema: Schema,
  offsets: Offsets,
  take flags: Flags,
) -> Draft {
  starts = offsets.map(offset => Size(tag_size + (offset else 0)))
  Draft.new(record_size, sizing, schema, starts, flags)
    else panic("the search let two neighbors overlap")
}

fn Draft.with_tags(take self, take tags: Tags) -> Layout {
  proved require tags.by_category.size == @schema.scopes.size

  Draft { record_size, sizing, schema, slots, flags } = take self
  masks = Masks.of(schema, flags)
  Layout { record_size, sizing, schema, slots, flags, masks, tags }
}

// The slots that start here will lie within the record.
spec fn start_within(schema: Schema, starts: [Size], flags_start: Int) -> Bool {
  tag_size <= flags_start and starts.size == schema.attributes.size and every id, start in starts {
    if schema.is_used(id) {
      tag_size <= start and start + schema.attributes[id].kind.width() <= flags_start
    }
  }
}
