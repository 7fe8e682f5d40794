// The fast way to convert a category's listings: copy the record, and mend only what has changed.
// It reads the same as `transfer` would make it, on two conditions. No listing of the category has
// to turn a group on, which `Plan.new` sees to, and the record has no misplaced value, which
// `patch_for` does.
part of layout

import ./flags { Flag, is_masked }

data Patch {
  // This many bytes are copied from the start of the record.
  prefix_size: Size,
  // A mask for the record's last bytes, with the flags that stay as they are.
  kept_flags: List<u8>,
  wipes: List<Span> = [],
  copies: List<(Span, Span)> = [],
  recasts: List<Recast> = [],
}

// A flag, and the bytes that are in use if it's set. A group has none.
data Span { bit: Size, start: Size = 0, end: Size = 0 }

// An attribute whose kind has changed.
data Recast { id: Size, old_bit: Size, new_bit: Size }

fn Patch.new(was: Side, now: Side) -> Patch {
  claim result.suits(was, now)

  (old_bytes, new_bytes) = (was.flags.size.ceil_div(8), now.flags.size.ceil_div(8))
  prefix_size = min(was.record_size - old_bytes, now.record_size - new_bytes)
  var patch = Patch { prefix_size, kept_flags: List.filled(min(old_bytes, new_bytes), 0) }

  var new_bits = Map<Flag, Size>()
  for bit, flag in now.flags {
    invariant every it, at in new_bits { now.flags.get(at) == it }
    invariant every at in 0..bit { new_bits.get(now.flags[at]) == at }

    new_bits[flag] = bit
  }

  for old_bit, flag in was.flags {
    invariant every bit in 0..8 * patch.kept_flags.size {
      bit_in(patch.kept_flags, bit) == (bit < old_bit and stays(was, now, bit))
    }

    invariant every wipe in patch.wipes { wipe.end <= prefix_size and is_wipe(wipe, was, now) }
    invariant every bit in 0..old_bit { patch.handles(was, now, bit) }

    source = was.span(flag, old_bit)
    if new_bits.get(flag) is some(new_bit) {
      target = now.span(flag, new_bit)
      if flag is :attribute(id) and was.slots[id].kind != now.slots[id].kind {
        patch.recasts.push(Recast { id, old_bit, new_bit })
      } else if source != target {
        patch.copies.push((source, target))
      } else {
        set_bit(edit patch.kept_flags, old_bit)
        continue
      }
    }

    end = min(source.end, prefix_size)
    if source.start < end { patch.wipes.push(Span { ..source, end }) }
  }

  patch
}

fn Side.span(self, flag: Flag, bit: Size) -> Span {
  match flag {
    :attribute(id) => Span { bit, start: @slots[id].offset, end: @slots[id].end() }
    :group(_) => Span { bit }
  }
}

// Overwrites all of `out`. Only a recast can fail.
fn Route.apply(self, patch: Patch, record: [u8], edit out: [u8]) fails ListingError {
  spec is_sound = @before.is_sound(record, @from)
  proved require @can_apply(patch, record, out)
  claim if succeeds { @after.category_at(out) == @to }
  claim if succeeds and is_sound { @adds_nothing(record, out) and @loses_nothing(record, out) }

  claim if patch.recasts.is_empty() or (is_sound and @values_fit(record)) { succeeds }

  spec (was, now) = (@was(), @now())
  proof has_flags_of_scope(@before, @from)
  proof has_flags_of_scope(@after, @to)
  @copy_what_stays(patch, record, edit out)
  for done, (source, target) in patch.copies {
    invariant @after.category_at(out) == @to
    invariant if is_sound { @adds_nothing(record, out) }
    invariant every bit in 0..now.flags.size {
      if stays(was, now, bit) and bit_in(record, bit) { bit_in(out, bit) }
    }

    invariant every it in patch.copies[..done] {
      if bit_in(record, it.0.bit) { bit_in(out, it.1.bit) }
    }

    if is_set(record, source.bit) { @copy_span(patch, source, target, record, edit out) }
  }

  spec copied = out
  for done, recast in patch.recasts {
    invariant @after.category_at(out) == @to
    invariant if is_sound { @adds_nothing(record, out) }
    invariant every bit in 0..now.flags.size {
      if bit_in(copied, bit) { bit_in(out, bit) }
    }

    invariant every it in patch.recasts[..done] {
      if bit_in(record, it.old_bit) { bit_in(out, it.new_bit) }
    }

    if is_set(record, recast.old_bit) {
      spec partial = out
      @copy_value(record, edit out, recast.id, recast.new_bit)
      proof if is_sound {
        @adds_a_value(record, partial, out, recast.id, recast.new_bit)
      }
    }
  }

  prove every old_bit, flag in was.flags {
    every bit, it in now.flags {
      if it == flag and bit_in(record, old_bit) { bit_in(out, bit) }
    }
  } by {
    prove patch.handles(was, now, old_bit)
  }
}

// Writes the new tag, copies the flags and values that stay where they are, and wipes the rest.
inline fn Route.copy_what_stays(self, patch: Patch, record: [u8], edit out: [u8]) {
  spec was = @was()
  spec now = @now()
  proved require @can_apply(patch, record, out)
  claim @after.category_at(out) == @to
  claim every bit in 0..8 * now.flags.size.ceil_div(8) {
    bit_in(out, bit) == (stays(was, now, bit) and bit_in(record, bit))
  }

  claim if @before.is_sound(record, @from) { @adds_nothing(record, out) }

  proof has_flags_of_scope(@before, @from)
  proof has_flags_of_scope(@after, @to)
  out[..patch.prefix_size].copy_from(record[..patch.prefix_size])
  out[patch.prefix_size..].fill(0)
  write_tag(edit out, @after.tags.by_category[@to])
  count = patch.kept_flags.size
  spec tagged = out
  prove patch.has_sizes_for(was, now) and tag_size <= patch.prefix_size <= out.size - count
  prove @after.category_at(tagged) == @to
  for i, mask in patch.kept_flags {
    invariant every at in 0..out.size - count { out[at] == tagged[at] }
    invariant every at in 0..i {
      out[out.size - count + at] == record[record.size - count + at] & patch.kept_flags[at]
    }

    out[out.size - count + i] = record[record.size - count + i] & mask
  }

  spec flagged = out
  spec is_apart = @before.has_values_apart(record, @from)
  for wipe in patch.wipes {
    invariant every at in 0..out.size {
      if at < tag_size or at >= patch.prefix_size { out[at] == flagged[at] }
    }

    invariant if is_apart {
      every bit, flag in was.flags {
        if flag is :attribute(id) and stays(was, now, bit) and bit_in(record, bit) {
          every at in was.slots[id].offset..was.slots[id].end() { out[at] == record[at] }
        }
      }
    }

    if is_set(record, wipe.bit) { out[wipe.start..wipe.end].fill(0) }
  }

  prove tag_in(out) == tag_in(tagged)
  prove every bit in 0..8 * now.flags.size.ceil_div(8) {
    bit_in(out, bit) == (bit_in(patch.kept_flags, bit) and bit_in(record, bit))
  } by {
    is_masked(record, patch.kept_flags, out, bit)
  }

  prove every bit in 0..8 * now.flags.size.ceil_div(8) {
    bit_in(patch.kept_flags, bit) == stays(was, now, bit)
  }

  proof if @before.is_sound(record, @from) {
    prove is_apart by { are_apart(@before, record, @from) }
    @keeps_what_stays(record, out)
  }
}

inline fn Route.copy_span(
  self,
  patch: Patch,
  source: Span,
  target: Span,
  record: [u8],
  edit out: [u8],
) {
  proved require @can_apply(patch, record, out) and bit_in(record, source.bit)
  proved require is_copy(source, target, @was(), @now())
  claim tag_in(out) == tag_in(old out)
  claim every bit in 0..8 * @after.flags.byte_count {
    bit_in(out, bit) == (bit == target.bit or bit_in(old out, bit))
  }

  claim if @before.is_sound(record, @from) and @adds_nothing(record, old out) {
    @adds_nothing(record, out)
  }

  proof has_flags_of_scope(@before, @from)
  proof has_flags_of_scope(@after, @to)
  out[target.start..target.end].copy_from(record[source.start..source.end])
  spec copied = out
  set_bit(edit out, target.bit)
  proof if @after.flags_of(@to)[target.bit] is :attribute(id) {
    spares_others(@after, old out, copied, out, id, target.bit)
    prove out[target.start..target.end] == record[source.start..source.end]
    if @before.is_sound(record, @from) and @adds_nothing(record, old out) {
      @adds_a_value(record, old out, out, id, target.bit)
    }
  } else {
    prove copied == old out
    prove every id, slot in @after.slots {
      if @after.schema.is_used(id) {
        out[slot.offset..slot.end()] == (old out)[slot.offset..slot.end()]
      }
    }
  }
}

spec fn Route.can_apply(self, patch: Patch, record: [u8], out: [u8]) -> Bool {
  record.size == @before.record_size
    and out.size == @after.record_size
    and has_same_groups(@was(), @now())
    and patch.suits(@was(), @now())
}

// Every flag that both categories have stays, is copied or is recast, and nothing else is touched.
spec fn Patch.suits(self, was: Side, now: Side) -> Bool {
  opaque
  @has_sizes_for(was, now)
    and every bit in 0..8 * @kept_flags.size { bit_in(@kept_flags, bit) == stays(was, now, bit) }
    and every wipe in @wipes { wipe.end <= @prefix_size and is_wipe(wipe, was, now) }
    and every it in @copies { is_copy(it.0, it.1, was, now) }
    and every it in @recasts { is_recast(it, was, now) }
    and every bit in 0..was.flags.size { @handles(was, now, bit) }
}

spec fn Patch.has_sizes_for(self, was: Side, now: Side) -> Bool {
  (old_bytes, new_bytes) = (was.flags.size.ceil_div(8), now.flags.size.ceil_div(8))
  @prefix_size == min(was.record_size - old_bytes, now.record_size - new_bytes)
    and @kept_flags.size == min(old_bytes, new_bytes)
}

spec fn Patch.handles(self, was: Side, now: Side, bit: Int) -> Bool {
  if was.flags.get(bit) is some(flag) and now.flags.has(flag) {
    stays(was, now, bit)
      or any it in @copies { it.0.bit == bit }
      or any it in @recasts { it.old_bit == bit }
  }
}

// Whether the bit is for the same flag on both sides, and any value is in the same slot.
spec fn stays(was: Side, now: Side, bit: Int) -> Bool {
  was.flags.get(bit) is some(flag)
    and now.flags.get(bit) == flag
    and if flag is :attribute(id) {
      was.slots.get(id) is some(slot) and now.slots.get(id) == slot
    }
}

spec fn is_wipe(wipe: Span, was: Side, now: Side) -> Bool {
  not stays(was, now, wipe.bit)
    and was.flags.get(wipe.bit) is some(:attribute(id))
    and was.slots.get(id) is some(slot)
    and slot.offset <= wipe.start
    and wipe.end <= slot.end()
}

spec fn is_copy(source: Span, target: Span, was: Side, now: Side) -> Bool {
  was.flags.get(source.bit) is some(flag) and now.flags.get(target.bit) == flag and match flag {
    :attribute(id) => was.slots.get(id) is some(old_slot)
      and now.slots.get(id) is some(slot)
      and slot.kind == old_slot.kind
      and source.start == old_slot.offset
      and source.end == old_slot.end()
      and target.start == slot.offset
      and target.end == slot.end()
    :group(_) => target.start == target.end
  }
}

spec fn is_recast(recast: Recast, was: Side, now: Side) -> Bool {
  was.flags.get(recast.old_bit) == :attribute(recast.id)
    and now.flags.get(recast.new_bit) == :attribute(recast.id)
}

// Writing one of the record's values disturbs none of those that have been written already.
proof fn Route.adds_a_value(self, record: [u8], partial: [u8], out: [u8], id: Size, bit: Size) {
  require has_same_groups(@was(), @now()), @before.is_sound(record, @from)
  require @adds_nothing(record, partial), @after.spares_others(partial, out, id, bit)
  require @after.flags_of(@to).get(bit) == :attribute(id), @before.has_value(record, @from, id)
  require identical(@after.slots[id].value_in(out), @before.slots[id].value_in(record))
  claim @adds_nothing(record, out)

  @groups_can_stay(record)
  has_flags_of_scope(@after, @to)
}

proof fn Route.keeps_what_stays(self, record: [u8], out: [u8]) {
  spec was = @was()
  spec now = @now()

  require record.size == @before.record_size, @after.category_at(out) == @to
  require every bit in 0..8 * now.flags.size.ceil_div(8) {
    bit_in(out, bit) == (stays(was, now, bit) and bit_in(record, bit))
  }

  require every bit, flag in was.flags {
    if flag is :attribute(id) and stays(was, now, bit) and bit_in(record, bit) {
      every at in was.slots[id].offset..was.slots[id].end() { out.get(at) == record.get(at) }
    }
  }

  claim @adds_nothing(record, out)

  prove every id, slot in @before.slots {
    every bit, flag in now.flags {
      if flag == :attribute(id) and bit_in(out, bit) {
        identical(slot.value_in(out), slot.value_in(record))
      }
    }
  }
}
