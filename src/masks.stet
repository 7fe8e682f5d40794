// Masks that are worked out with a layout, so that holders.stet can test 64 flags at a time.
part of layout

import bitset { BitSet }
import ./flags { GroupBit }
import ./words { with_bit_if }

type Masks {
  by_attribute: List<MaskRow>,
  // For each category and each 64 of its flags, the bits of the attributes that need a group.
  optional: List<List<u64>>,
}

// One attribute's masks. Neighboring categories often have the same bits, and then share them.
data MaskRow {
  sets: List<List<GroupMask>> = [],
  // Each category's place among the sets, or none unless the attribute needs a group there. It's
  // empty if no group has the attribute.
  by_category: List<u32?> = [],
}

// The 64 flags from this byte of them on, as an attribute sees them. `holders` are the groups that
// have it, and `contenders` are all the groups of those groups' choices.
data GroupMask { byte: Size, holders: u64 = 0, contenders: u64 = 0 }

fn Masks.of(schema: Schema, flags: Flags) -> Masks {
  proved require flags.suit(schema)
  claim result.suit(schema, flags)

  // With `filled_by` here, the prover can't show that a layout's constructors return.
  var by_attribute = List<MaskRow>()
  for id in 0..schema.attributes.size {
    invariant by_attribute.size == id and every done, row in by_attribute {
      every category in 0..schema.scopes.size { serves(row, schema, flags, category, done) }
    }

    by_attribute.push(row_of_masks(schema, flags, id))
  }

  optional = List.filled_by(schema.scopes.size, category => {
    optional_bits(schema.scopes[category], flags.by_category[category])
  })

  Masks { by_attribute, optional }
}

fn row_of_masks(schema: Schema, flags: Flags, id: Size) -> MaskRow {
  proved require flags.suit(schema)
  claim every category in 0..schema.scopes.size { serves(result, schema, flags, category, id) }

  if not schema.groups.any(it => it.attributes.has(id)) {
    prove every category, scope in schema.scopes {
      scope.core.has(id) or not scope.attributes.has(id)
    } by {
      scope_follows_tree(schema, category)
    }

    return MaskRow {}
  }

  (holders, contenders) = groups_for(schema, id)
  var row = MaskRow {}
  for category, scope in schema.scopes {
    invariant row.by_category.size == category
      and every done in 0..category { serves(row, schema, flags, done, id) }

    bits = flags.group_bits[category]
    if scope.core.has(id) or not scope.attributes.has(id) {
      row.by_category.push(none)
    } else if row.by_category.last() is some(some(at)) and flags.group_bits[category - 1] == bits {
      row.by_category.push(at)
    } else {
      row.by_category.push(u32(row.sets.size))
      row.sets.push(group_masks(bits, holders, contenders))
    }
  }

  row
}

// The attribute's holders and contenders, in any category.
fn groups_for(schema: Schema, id: Size) -> (BitSet, BitSet) {
  claim are_groups_for(result.0, result.1, schema, id)

  var holders = BitSet.new(), choices = Set<Text>(), contenders = BitSet.new()
  for group, it in schema.groups {
    invariant every holder: Int {
      if holders.has(holder) {
        schema.group_has(holder, id)
          and if schema.groups[holder].choice is some(choice) { choices.has(choice) }
      }
    }

    if not it.attributes.has(id) { continue }
    holders.add(group)
    if it.choice is some(choice) { choices.add(choice) }
  }

  for group, it in schema.groups {
    invariant every done in 0..group {
      if schema.groups[done].choice is some(choice) and choices.has(choice) { contenders.has(done) }
    }

    if it.choice is some(choice) and choices.has(choice) { contenders.add(group) }
  }

  (holders, contenders)
}

fn group_masks(bits: [GroupBit], holders: BitSet, contenders: BitSet) -> List<GroupMask> {
  claim mark_only(result, bits, holders) and mark_all(result, bits, contenders)

  var masks = List<GroupMask>()
  for it in bits {
    (is_holder, is_contender) = (holders.has(it.group), contenders.has(it.group))
    if not is_holder and not is_contender { continue }
    if not (masks.last() is some(last) and 0 <= it.bit - 8 * last.byte < 64) {
      masks.push(GroupMask { byte: it.bit / 8 })
    }

    edit mask = masks[masks.size - 1]
    mask.holders = with_bit_if(mask.holders, it.bit - 8 * mask.byte, is_holder)
    mask.contenders = with_bit_if(mask.contenders, it.bit - 8 * mask.byte, is_contender)
  }

  masks
}

fn optional_bits(scope: Scope, flags: [Flag]) -> List<u64> {
  claim mark_optional(result, scope, flags, flags.size)

  var words = List.filled(flags.size.ceil_div(64), u64(0))
  for bit, flag in flags {
    is_optional = flag is :attribute(id) and not scope.core.has(id)
    words[bit / 64] = with_bit_if(words[bit / 64], bit % 64, is_optional)
  }

  words
}

spec fn Masks.suit(self, schema: Schema, flags: Flags) -> Bool {
  opaque
  @by_attribute.size == schema.attributes.size
    and every id, row in @by_attribute {
      every category in 0..schema.scopes.size { serves(row, schema, flags, category, id) }
    }
    and every category, scope in schema.scopes {
      @optional.get(category) is some(words)
        and flags.by_category.get(category) is some(own)
        and mark_optional(words, scope, own, own.size)
    }
}

// The attribute has masks just where it needs a group, and they're right.
spec fn serves(row: MaskRow, schema: Schema, flags: Flags, category: Int, id: Int) -> Bool {
  schema.scopes.get(category) is some(scope) and match row.by_category.get(category) {
    some(some(at)) => not scope.core.has(id)
      and row.sets.get(at) is some(masks)
      and flags.group_bits.get(category) is some(bits)
      and are_masks_for(masks, bits, schema, id)
    else => scope.core.has(id) or not scope.attributes.has(id)
  }
}

spec fn are_masks_for(masks: [GroupMask], bits: [GroupBit], schema: Schema, id: Int) -> Bool {
  opaque
  any holders: BitSet {
    any contenders: BitSet {
      are_groups_for(holders, contenders, schema, id)
        and mark_only(masks, bits, holders)
        and mark_all(masks, bits, contenders)
    }
  }
}

spec fn are_groups_for(holders: BitSet, contenders: BitSet, schema: Schema, id: Int) -> Bool {
  every group: Int {
    if holders.has(group) {
      schema.group_has(group, id) and every other in 0..schema.groups.size {
        if schema.rivals(group, other) { contenders.has(group) and contenders.has(other) }
      }
    }
  }
}

spec fn mark_only(masks: [GroupMask], bits: [GroupBit], holders: BitSet) -> Bool {
  every mask in masks {
    every at in 0..64 {
      if has_bit(mask.holders, at) {
        any it in bits { it.bit == 8 * mask.byte + at and holders.has(it.group) }
      }
    }
  }
}

spec fn mark_all(masks: [GroupMask], bits: [GroupBit], contenders: BitSet) -> Bool {
  every it in bits {
    if contenders.has(it.group) { is_contender(masks, it.bit) }
  }
}

// The words have just the bits, below `end`, of the attributes that need a group.
spec fn mark_optional(words: [u64], scope: Scope, flags: [Flag], end: Int) -> Bool {
  words.size == flags.size.ceil_div(64) and every index, word in words {
    every at in 0..64 {
      has_bit(word, at)
        == (64 * index + at < end
          and flags.get(64 * index + at) is some(:attribute(id))
          and not scope.core.has(id))
    }
  }
}

spec fn is_contender(masks: [GroupMask], bit: Int) -> Bool {
  any mask in masks { has_bit(mask.contenders, bit - 8 * mask.byte) }
}
