// What a record holds, for the claims about it. Attributes and groups are given by their ids.
part of layout

import ./flags { Flag, are_flags_of, bit_in, differ_only_at, is_raised, lists_groups }
import ./schema { have_distinct_names, scope_follows_tree }
import ./tags { tag_in }

// It's none unless the record has this layout's size, and one of its tags.
pub spec fn Layout.category_at(self, record: [u8]) -> Size? {
  if record.size == @record_size { @tags.category(tag_in(record)) } else { none }
}

// Whether the record is an undamaged listing. Every call that makes or edits one leaves it so.
pub spec fn Layout.is_listing(self, record: [u8]) -> Bool {
  @category_at(record) is some(category) and @is_sound(record, category)
}

// Whether the record is neither in one of this layout's categories nor a blank, which is all zeros.
pub spec fn Layout.is_unreadable(self, record: [u8]) -> Bool {
  @category_at(record) is none and not (record.size == @record_size and are_zeros(record))
}

spec fn are_zeros(bytes: [u8]) -> Bool {
  every byte in bytes { byte == 0 }
}

// Whether the record has a tag that an earlier layout issued, and that has been retired since.
pub spec fn Layout.is_outdated(self, record: [u8]) -> Bool {
  blank < tag_in(record) <= @tags.last() and @tags.category(tag_in(record)) is none
}

spec fn Layout.is_sound(self, record: [u8], category: Int) -> Bool {
  @has_no_rivals(record, category)
    and @has_no_stray_bits(record, category)
    and every id in 0..@slots.size {
      if @has_value(record, category, id) {
        @has_holder(record, category, id) and @slots[id].value_in(record) is not none
      }
    }
}

spec fn Layout.has_no_rivals(self, record: [u8], category: Int) -> Bool {
  every a in 0..@schema.groups.size {
    every b in 0..@schema.groups.size {
      not (@is_on(record, category, a) and @is_on(record, category, b) and @schema.rivals(a, b))
    }
  }
}

// The rest of the category's last flag byte is kept clear, for the flags that it may gain.
spec fn Layout.has_no_stray_bits(self, record: [u8], category: Int) -> Bool {
  count = @flags_of(category).size
  every bit in count..8 * count.ceil_div(8) { not bit_in(record, bit) }
}

spec fn Layout.value(self, record: [u8], category: Int, id: Int) -> Value? {
  if @has_value(record, category, id) { @slots[id].value_in(record) } else { none }
}

spec fn Layout.has_value(self, record: [u8], category: Int, id: Int) -> Bool {
  0 <= id < @slots.size and is_raised(record, @flags_of(category), :attribute(id))
}

spec fn Layout.is_on(self, record: [u8], category: Int, group: Int) -> Bool {
  0 <= group < @schema.groups.size
    and is_raised(record, @flags_of(category), :group(@schema.groups[group].name))
}

// Whether this layout has a group of this name, and one of its rivals is on.
spec fn Layout.has_rival_on(self, record: [u8], category: Int, name: Str) -> Bool {
  @schema.find_group(name) is some(group) and any other in 0..@schema.groups.size {
    @is_on(record, category, other) and @schema.rivals(group, other)
  }
}

// Whether the attribute is in the category's core, or in a group that's on.
spec fn Layout.has_holder(self, record: [u8], category: Int, id: Int) -> Bool {
  (@schema.scopes.get(category) is some(scope) and scope.core.has(id))
    or any group in 0..@schema.groups.size {
      @is_on(record, category, group) and @schema.group_has(group, id)
    }
}

// Whether the attribute is in the category's core, or in a group that's on with none of its rivals.
spec fn Layout.has_unrivaled_holder(self, record: [u8], category: Int, id: Int) -> Bool {
  (@schema.scopes.get(category) is some(scope) and scope.core.has(id))
    or any group in 0..@schema.groups.size {
      @is_on(record, category, group)
        and @schema.group_has(group, id)
        and every other in 0..@schema.groups.size {
          not (@is_on(record, category, other) and @schema.rivals(group, other))
        }
    }
}

// Such a value is damaged, since its bytes may be another's.
spec fn Layout.is_misplaced(self, record: [u8], category: Int, id: Int) -> Bool {
  @has_value(record, category, id) and not @has_unrivaled_holder(record, category, id)
}

spec fn Layout.is_damaged(self, record: [u8], category: Int, id: Int) -> Bool {
  @is_misplaced(record, category, id)
    or (@has_value(record, category, id) and @slots[id].value_in(record) is none)
}

spec fn Layout.flags_of(self, category: Int) -> [Flag] { @flags.by_category.get(category) else [] }

// The record is still a listing in the same category, with the same groups on.
spec fn Layout.keeps_shape(self, before: [u8], after: [u8], category: Int) -> Bool {
  @category_at(after) == category
    and @is_sound(after, category)
    and @keeps_groups_on(before, after, category)
}

spec fn Layout.keeps_groups_on(self, before: [u8], after: [u8], category: Int) -> Bool {
  every group in 0..@schema.groups.size {
    @is_on(after, category, group) == @is_on(before, category, group)
  }
}

// The groups that are on are just those with these names.
spec fn Layout.has_just(self, record: [u8], category: Int, names: [Str]) -> Bool {
  every group, it in @schema.groups { @is_on(record, category, group) == names.has(it.name) }
}

// The groups that are on are just those of these that the category offers.
spec fn Layout.has_on(self, record: [u8], category: Int, groups: [Size]) -> Bool {
  @schema.scopes.get(category) is some(scope) and every group in 0..@schema.groups.size {
    @is_on(record, category, group) == (groups.has(group) and scope.groups.has(group))
  }
}

// Whether the category offers each of these groups, and no two of them are rivals.
spec fn Layout.allows(self, category: Int, names: [Str]) -> Bool {
  @schema.scopes.get(category) is some(scope)
    and every name in names {
      @schema.find_group(name) is some(group) and scope.groups.has(group)
    }
    and every a, first in @schema.groups {
      every b, second in @schema.groups {
        not (names.has(first.name) and names.has(second.name) and @schema.rivals(a, b))
      }
    }
}

spec fn Layout.are_compatible(self, groups: [Size]) -> Bool {
  every a in groups {
    every b in groups { not @schema.rivals(a, b) }
  }
}

spec fn Layout.has_values_apart(self, record: [u8], category: Int) -> Bool {
  every a, slot in @slots {
    every b, other in @slots {
      if a != b and @has_value(record, category, a) and @has_value(record, category, b) {
        slot.is_clear_of(other)
      }
    }
  }
}

spec fn Layout.can_write(self, record: [u8], id: Size, bit: Size) -> Bool {
  record.size == @record_size
    and id < @slots.size
    and @schema.is_used(id)
    and bit < 8 * @flags.byte_count
}

spec fn Layout.keeps_others(self, before: [u8], after: [u8], category: Int, id: Int) -> Bool {
  every other in 0..@slots.size {
    other == id or identical(@value(after, category, other), @value(before, category, other))
  }
}

// A category's flags are those of its scope.
proof fn has_flags_of_scope(layout: Layout, category: Size) {
  require category < layout.schema.scopes.size

  spec (scope, flags) = (layout.schema.scopes[category], layout.flags_of(category))
  claim layout.flags.by_category.size == layout.schema.scopes.size
    and layout.flags.group_bits.size == layout.schema.scopes.size
  claim flags.size <= 8 * layout.flags.byte_count and flags.all_distinct(flag => flag)
  claim every id: Size { flags.has(:attribute(id)) == scope.attributes.has(id) }
  claim every id: Int {
    if scope.attributes.has(id) { 0 <= id < layout.slots.size and layout.schema.is_used(id) }
  }

  claim every group, it in layout.schema.groups {
    flags.has(:group(it.name)) == scope.groups.has(group)
  }

  claim lists_groups(layout.flags.group_bits[category], flags, layout.schema)

  prove are_flags_of(flags, layout.schema, category)
}

// Attributes that have a holder are in its scope, and share no byte.
proof fn are_apart(layout: Layout, record: [u8], category: Size) {
  require category < layout.schema.scopes.size, layout.has_no_rivals(record, category)
  claim every a, slot in layout.slots {
    every b, other in layout.slots {
      if a != b
          and layout.has_holder(record, category, a)
          and layout.has_holder(record, category, b) {
        slot.is_clear_of(other)
      }
    }
  }

  spec scope = layout.schema.scopes[category]
  has_flags_of_scope(layout, category)
  scope_follows_tree(layout.schema, category)

  prove overlap.keeps_apart_in(layout.schema, scope, layout.slots)
  prove every a in 0..layout.slots.size {
    every b in 0..layout.slots.size {
      if layout.has_holder(record, category, a) and layout.has_holder(record, category, b) {
        overlap.meet(layout.schema, scope, a, b)
      }
    }
  }
}

// So do attributes whose holders have no rival on, whatever else the record's flags say.
pub proof fn unrivaled_are_apart(layout: Layout, record: [u8], a: AttributeId, b: AttributeId) {
  require layout.knows(a), layout.knows(b), a != b
  claim if layout.category_at(record) is some(category)
      and layout.has_unrivaled_holder(record, category, a.id)
      and layout.has_unrivaled_holder(record, category, b.id) {
    layout.slots[a.id].is_clear_of(layout.slots[b.id])
      and layout.schema.is_used(a.id)
      and layout.schema.is_used(b.id)
  }

  if layout.category_at(record) is some(category)
      and layout.has_unrivaled_holder(record, category, a.id)
      and layout.has_unrivaled_holder(record, category, b.id) {
    spec scope = layout.schema.scopes[category]
    has_flags_of_scope(layout, category)
    scope_follows_tree(layout.schema, category)
    prove overlap.meet(layout.schema, scope, a.id, b.id)
  }
}

// The tag, the other flags, and the slots that are clear of this one are as they were.
spec fn Layout.spares_others(self, before: [u8], after: [u8], id: Size, bit: Int) -> Bool {
  after.size == before.size
    and tag_in(after) == tag_in(before)
    and every other in 0..8 * @flags.byte_count {
      other == bit or bit_in(after, other) == bit_in(before, other)
    }
    and every other, slot in @slots {
      if @schema.is_used(other) and id < @slots.size and slot.is_clear_of(@slots[id]) {
        identical(slot.value_in(after), slot.value_in(before))
      }
    }
}

// An edit writes the bytes of one slot, and then its bit.
proof fn spares_others(
  layout: Layout,
  before: [u8],
  between: [u8],
  after: [u8],
  id: Size,
  bit: Size,
) {
  require before.size == layout.record_size,
    between.size == before.size,
    bit < 8 * layout.flags.byte_count
  require id < layout.slots.size, layout.schema.is_used(id), differ_only_at(between, after, bit)
  require every i in 0..before.size {
    layout.slots[id].offset <= i < layout.slots[id].end() or between[i] == before[i]
  }

  claim layout.spares_others(before, after, id, bit)
}

// Setting an attribute's bit changes no other flag.
proof fn raises_one(
  layout: Layout,
  before: [u8],
  after: [u8],
  category: Size,
  id: Size,
  bit: Size,
) {
  require category < layout.schema.scopes.size, layout.flags_of(category).get(bit) == :attribute(id)
  require bit_in(after, bit), layout.spares_others(before, after, id, bit)
  claim layout.keeps_groups_on(before, after, category)
  claim layout.has_no_stray_bits(after, category) == layout.has_no_stray_bits(before, category)
  claim every other in 0..layout.slots.size {
    layout.has_value(after, category, other)
      == (other == id or layout.has_value(before, category, other))
  }
}

// Ties the layout's scopes and slots to the tree, for the rules in proved.stet.
pub proof fn reads_as_tree_says(layout: Layout) {
  spec schema = layout.schema
  claim every category, scope in schema.scopes {
    scope.name == schema.tree.categories[category].name
      and schema.find_category(scope.name) == category
      and every id, it in schema.attributes {
        scope.attributes.has(id) == it.is_in_scope_of(schema.tree, category)
      }
  }

  claim every a, first in schema.attributes {
    every b, second in schema.attributes {
      if a != b
          and first.live_name() is some(a_name)
          and second.live_name() is some(b_name)
          and schema.tree.can_appear_together(a_name, b_name) {
        schema.is_used(a) and schema.is_used(b) and layout.slots[a].is_clear_of(layout.slots[b])
      }
    }
  }

  prove every category, scope in schema.scopes {
    scope.name == schema.tree.categories[category].name and every id, it in schema.attributes {
      scope.attributes.has(id) == it.is_in_scope_of(schema.tree, category)
    }
  } by {
    scope_follows_tree(schema, category)
  }

  prove every category, scope in schema.scopes {
    every a, first in schema.attributes {
      every b, second in schema.attributes {
        if a != b
            and first.live_name() is some(a_name)
            and second.live_name() is some(b_name)
            and schema.tree.brings_together(category, a_name, b_name) {
          scope.attributes.has(a)
            and scope.attributes.has(b)
            and layout.slots[a].is_clear_of(layout.slots[b])
        }
      }
    }
  } by {
    overlap.meets_as_tree_says(schema, category, a, b)
  }
}

pub proof fn groups_are_as_tree_says(layout: Layout) {
  claim every id, it in layout.schema.groups {
    it.name == layout.tree().groups[id].name and it.choice == layout.tree().groups[id].choice
  }
}

pub proof fn gives_each_name_one_id(layout: Layout) {
  claim have_distinct_names(layout.schema.attributes)
}
