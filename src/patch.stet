// The fast way to convert a category's listings: copy the record, and mend only what has changed.
// It reads the same as `transfer` would make it, as long as no listing has to turn a group on.
part of layout

import ./flags { Flag }

data Patch {
  category: Size,
  // This many bytes are copied from the start of the record.
  prefix_size: Size,
  // A mask for the record's last bytes, with the flags that stay as they are.
  kept_flags: List<u8>,
  wipes: List<Span> = [],
  copies: List<(Span, Span)> = [],
  recasts: List<Recast> = [],
}

// A flag, and the bytes that are in use if it's set. A group has none.
data Span { bit: Size, start: Size = 0, end: Size = 0 }

// An attribute whose kind has changed.
data Recast { id: Size, old_bit: Size, new_bit: Size }

fn Patch.new(before: Layout, from: Size, after: Layout, to: Size) -> Patch {
  old_flags = before.flags.by_category[from]
  new_flags = after.flags.by_category[to]
  (old_bytes, new_bytes) = (old_flags.size.ceil_div(8), new_flags.size.ceil_div(8))
  prefix_size = min(before.record_size - old_bytes, after.record_size - new_bytes)
  var patch = Patch {
    category: to,
    prefix_size,
    kept_flags: List.filled(min(old_bytes, new_bytes), 0),
  }

  var new_bits = Map<Flag, Size>()
  for bit, flag in new_flags { new_bits[flag] = bit }

  for old_bit, flag in old_flags {
    source = before.span(flag, old_bit)
    if new_bits.get(flag) is some(new_bit) {
      target = after.span(flag, new_bit)
      if flag is :attribute(id) and before.slots[id].kind != after.slots[id].kind {
        patch.recasts.push(Recast { id, old_bit, new_bit })
      } else if source != target {
        patch.copies.push((source, target))
      } else {
        set_bit(edit patch.kept_flags, old_bit)
        continue
      }
    }

    end = min(source.end, prefix_size)
    if source.start < end { patch.wipes.push(Span { ..source, end }) }
  }

  patch
}

fn Layout.span(self, flag: Flag, bit: Size) -> Span {
  match flag {
    :attribute(id) => Span { bit, start: @slots[id].offset, end: @slots[id].end() }
    :group(_) => Span { bit }
  }
}

// Overwrites all of `out`. Only a recast can fail.
fn Migration.apply(self, patch: Patch, record: [u8], edit out: [u8]) fails ListingError {
  out[..patch.prefix_size].copy_from(record[..patch.prefix_size])
  out[patch.prefix_size..].fill(0)
  write_tag(edit out, @layout.tags.by_category[patch.category])
  count = patch.kept_flags.size
  for i, mask in patch.kept_flags {
    out[out.size - count + i] = record[record.size - count + i] & mask
  }

  for wipe in patch.wipes {
    if is_set(record, wipe.bit) { out[wipe.start..wipe.end].fill(0) }
  }

  for (source, target) in patch.copies {
    if is_set(record, source.bit) {
      out[target.start..target.end].copy_from(record[source.start..source.end])
      set_bit(edit out, target.bit)
    }
  }

  for recast in patch.recasts {
    if is_set(record, recast.old_bit) {
      @layout.put(edit out, recast.id, recast.new_bit, @before.load(record, recast.id))
    }
  }
}
