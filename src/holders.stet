// An attribute's holder is what lets a listing have it: the category itself, or a group that's on.
// There are two questions about it, which only differ for a damaged record with two rivals on.
//
// An edit asks whether the attribute has a holder. That's enough to write it, since any value that
// shares its bytes could only be held by a rival of that holder, and so can't be read anyway.
//
// A read asks whether the value is misplaced, which it is unless a holder has no rival on. With two
// rivals on, there's no telling whose value the bytes are.
part of layout

import ./flags { flag_word }
import ./words { common_bits, count_bits, take_lowest_bit }

fn Layout.check_has_holder(self, record: [u8], category: Size, id: Size) -> Bool {
  require category < @schema.scopes.size
  claim result == @has_holder(record, category, id)

  proof has_flags_of_scope(self, category)
  @schema.scopes[category].core.has(id) or @flags.group_bits[category].any(flag => {
    is_set(record, flag.bit) and @schema.groups[flag.group].attributes.has(id)
  })
}

// Every read of a value asks this. So the masks settle the usual case, and only what they leave in
// doubt is settled group by group.
inline fn Layout.check_is_misplaced(self, record: [u8], category: Size, id: Size) -> Bool {
  proved require category < @schema.scopes.size and record.size == @record_size
  proved require @has_value(record, category, id)
  claim result == @is_misplaced(record, category, id)

  row = @masks.by_attribute[id]
  some(some(at)) = row.by_category.get(category) else return false
  masks = row.sets[at]
  if has_lone_holder(record, masks) {
    proof lone_holder_is_unrivaled(self, record, category, id, masks)
    return false
  }

  not @check_has_unrivaled_holder(record, category, id)
}

// Whether a holder is on, and at most one contender is.
inline fn has_lone_holder(record: [u8], masks: [GroupMask]) -> Bool {
  claim if result {
    is_holder_on(record, masks) and not are_contenders_on(record, masks)
  }

  var holders: u64 = 0, contenders = 0
  for done, mask in masks {
    invariant 0 <= contenders <= 64 * done
    invariant if holders != 0 { is_holder_on(record, masks) }
    invariant if contenders == 0 {
      every bit: Int { not is_contender_on(record, masks[..done], bit) }
    }

    invariant if contenders <= 1 { not are_contenders_on(record, masks[..done]) }

    on = flag_word(record, mask.byte)
    holders |= common_bits(on, mask.holders)
    contenders += count_bits(common_bits(on, mask.contenders))
  }

  holders != 0 and contenders <= 1
}

fn Layout.check_has_unrivaled_holder(self, record: [u8], category: Size, id: Size) -> Bool {
  proved require category < @schema.scopes.size and record.size == @record_size
  claim if not @schema.scopes[category].core.has(id) {
    result == @has_unrivaled_holder(record, category, id)
  }

  claim never panics

  on = @groups_in(record, category)
  on.any(group => {
    @schema.groups[group].attributes.has(id) and not on.any(it => @schema.are_rivals(group, it))
  })
}

fn Layout.has_misplaced_value(self, record: [u8], category: Size) -> Bool {
  proved require record.size == @record_size and category < @schema.scopes.size
  claim result == any id in 0..@slots.size { @is_misplaced(record, category, id) }

  proof has_flags_of_scope(self, category)
  flags = @flags.by_category[category]
  prove @masks.optional.get(category) is some(words)
    and mark_optional(words, @schema.scopes[category], flags, flags.size)
  for index, mask in @masks.optional[category] {
    invariant every bit, flag in flags {
      if bit < 64 * index and bit_in(record, bit) and flag is :attribute(id) {
        @has_unrivaled_holder(record, category, id)
      }
    }

    marked = common_bits(flag_word(record, 8 * index), mask)
    var left = marked
    while left != 0 {
      invariant every at in 0..64 {
        if has_bit(left, at) {
          has_bit(marked, at)
        } else if has_bit(marked, at) and flags[64 * index + at] is :attribute(id) {
          @has_unrivaled_holder(record, category, id)
        }
      }

      decreases left

      flag = flags[64 * index + take_lowest_bit(edit left)]
      if flag is :attribute(id) and @check_is_misplaced(record, category, id) { return true }
    }
  }

  false
}

// The bit of a misplaced value whose bytes the record also gives to another, or else none. Such a
// value can only be unmarked, since wiping it or giving it a holder would mix the two up.
fn Layout.borrowed_bit(self, record: [u8], category: Size, id: Size) -> Size? {
  proved require record.size == @record_size and category < @schema.scopes.size
  proved require id < @slots.size
  claim if result is some(bit) {
    @is_misplaced(record, category, id) and @flags_of(category).get(bit) == :attribute(id)
  }

  proof has_flags_of_scope(self, category)
  bit = try @flags.attribute_bit(category, id)
  if not is_set(record, bit) or not @check_is_misplaced(record, category, id) { return none }
  for other_bit, flag in @flags.by_category[category] {
    :attribute(other) = flag else continue
    if other != id and is_set(record, other_bit) and @slots[other].overlaps(@slots[id]) {
      return bit
    }
  }

  none
}

spec fn is_contender_on(record: [u8], masks: [GroupMask], bit: Int) -> Bool {
  is_contender(masks, bit) and bit_in(record, bit)
}

spec fn are_contenders_on(record: [u8], masks: [GroupMask]) -> Bool {
  any a: Int {
    any b: Int {
      a != b and is_contender_on(record, masks, a) and is_contender_on(record, masks, b)
    }
  }
}

spec fn is_holder_on(record: [u8], masks: [GroupMask]) -> Bool {
  any mask in masks {
    any at in 0..64 {
      has_bit(mask.holders, at) and bit_in(record, 8 * mask.byte + at)
    }
  }
}

// If a holder's rival were on too, that would be two contenders.
proof fn lone_holder_is_unrivaled(
  layout: Layout,
  record: [u8],
  category: Size,
  id: Size,
  masks: [GroupMask],
) {
  require category < layout.flags.group_bits.size, category < layout.schema.scopes.size
  require are_masks_for(masks, layout.flags.group_bits[category], layout.schema, id)
  require is_holder_on(record, masks), not are_contenders_on(record, masks)
  claim layout.has_unrivaled_holder(record, category, id)

  has_flags_of_scope(layout, category)
  spec bits = layout.flags.group_bits[category]
  prove every it in bits {
    bit_in(record, it.bit) == layout.is_on(record, category, it.group)
  }

  prove every group in 0..layout.schema.groups.size {
    if layout.is_on(record, category, group) {
      any it in bits { it.group == group }
    }
  }

  prove any it in bits {
    bit_in(record, it.bit) and layout.schema.group_has(it.group, id) and every other in bits {
      if layout.schema.rivals(it.group, other.group) {
        is_contender(masks, it.bit) and is_contender(masks, other.bit)
      }
    }
  }

  prove every it in bits {
    every other in bits {
      if it.group != other.group { it.bit != other.bit }
    }
  }
}
