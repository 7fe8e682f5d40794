// Carries a listing into another category, or another layout.
part of layout

import ./grouping { needed_groups }
import ./schema { Scope }

// Keeps the values and groups that the new category also has, and clears the rest. `groups` are
// turned on, in place of their rivals.
//
// The groups that the kept values can't do without are turned on too, apart from rivals of those
// that the listing had. If that isn't enough, the change is refused, so that no common value is
// lost and no group is guessed or swapped.
pub fn Layout.change_category(self, edit record: [u8], category: Str, groups: [Str] = [])
    fails TreeError | ListingError {
  claim if fails { record == old record }
  claim if @is_unreadable(old record) { fails }
  claim if succeeds and @category_at(old record) is some(from) {
    @category_at(record) is some(to)
      and @schema.scopes[to].name == category
      and @carries(old record, from, self, record, to)
      and @leaves_misplaced(old record, from, self, to)
  }

  // A group is on if it's named, or if it was on, is still offered and has no rival that's named.
  claim if succeeds
      and @category_at(old record) is some(from)
      and @category_at(record) is some(to) {
    every group, it in @schema.groups {
      if groups.has(it.name)
          or (@is_on(old record, from, group)
            and @schema.scopes[to].groups.has(group)
            and every other, named in @schema.groups {
              not (groups.has(named.name) and @schema.rivals(group, other))
            }) {
        @is_on(record, to, group)
      }
    }
  }

  // Any other group that's on has one of the listing's values, and is no rival of one that it had.
  claim if succeeds
      and @category_at(old record) is some(from)
      and @category_at(record) is some(to) {
    every group, it in @schema.groups {
      if @is_on(record, to, group)
          and not groups.has(it.name)
          and not @is_on(old record, from, group) {
        not @has_rival_on(old record, from, it.name) and any id in 0..@slots.size {
          @has_value(record, to, id) and @schema.group_has(group, id)
        }
      }
    }
  }

  // Unless it would have to turn a group on, the change isn't refused.
  claim if @category_at(old record) is some(from) and @is_sound(old record, from) {
    if groups.is_empty()
        and @schema.find_category(category) is some(to)
        and @needs_no_new_group(old record, from, self, to, []) {
      succeeds
    }
  }

  from = @category_in(record) else fail ListingError.blank_record
  to = @schema.category_id(category)
  changed = @transfer(record, from, self, to, @allowed_groups(to, groups))
  record.copy_from(changed)
}

// Returns the listing as a new record of category `to` in the `target` layout. That starts from
// zeros, so nothing that's left behind survives in its unused bytes.
fn Layout.transfer(
  self,
  record: [u8],
  from: Size,
  target: Layout,
  to: Size,
  chosen: [Size] = [],
) -> List<u8> fails ListingError {
  require from < @schema.scopes.size, to < target.schema.scopes.size
  proved require record.size == @record_size
  proved require every group in chosen { target.schema.scopes[to].groups.has(group) }
  claim if succeeds { target.category_at(result) == to }
  claim if succeeds { @carries(record, from, target, result, to) }
  claim if succeeds { @leaves_misplaced(record, from, target, to) }
  claim if succeeds { @carries_groups(record, from, target, result, to, chosen) }
  claim if @is_sound(record, from)
      and @values_fit(record, from, target, to)
      and @needs_no_new_group(record, from, target, to, chosen)
      and @keeps_no_rivals(record, from, target, to, chosen) {
    succeeds
  }

  scope = target.schema.scopes[to]
  proof has_flags_of_scope(self, from)
  proof has_flags_of_scope(target, to)
  proof scope_follows_tree(target.schema, to)
  kept = @kept_groups(record, from, target, to, chosen)
  var moved = target.empty_record(to, kept), without_group = List<Size>()
  spec empty = moved
  spec are_carried_apart = @are_carried_apart(record, from, target, to)

  for bit, flag in @flags.by_category[from] {
    invariant target.category_at(moved) == to and target.has_no_stray_bits(moved, to)
    invariant target.keeps_groups_on(empty, moved, to)
    invariant every id in 0..target.slots.size {
      target.has_value(moved, to, id)
        == (@is_carried(record, from, target, to, id)
          and @flags_of(from)[..bit].has(:attribute(id)))
    }

    invariant every id in 0..target.slots.size {
      if target.has_value(moved, to, id) {
        not @is_damaged(record, from, id)
          and (target.has_holder(empty, to, id) or without_group.has(id))
          and if are_carried_apart {
            identical(target.slots[id].value_in(moved), @slots[id].value_in(record))
          }
      }
    }

    invariant every id in without_group {
      @is_carried(record, from, target, to, id) and not target.has_holder(empty, to, id)
    }

    :attribute(id) = flag else continue
    if not is_set(record, bit) { continue }
    new_bit = target.flags.attribute_bit(to, id) else continue
    if @check_is_misplaced(record, from, id) { fail :damaged_value(target.name_of(id)) }
    if not target.check_has_holder(moved, to, id) { without_group.push(id) }
    spec partial = moved
    target.put(edit moved, id, new_bit, @load(record, id, target))
    proof raises_one(target, partial, moved, to, id, new_bit)
  }

  groups = @with_needed_groups(record, from, target, scope, kept, without_group)
  target.write_groups(edit moved, to, groups)
  for id in without_group {
    if not target.check_has_holder(moved, to, id) { fail :needs_group(target.name_of(id)) }
  }

  prove target.has_no_rivals(moved, to)
  prove every id in 0..target.slots.size {
    target.has_value(moved, to, id) == @is_carried(record, from, target, to, id)
  }

  prove every id in 0..target.slots.size {
    if target.has_value(moved, to, id) { target.has_holder(moved, to, id) }
  }

  prove are_carried_apart by { are_apart(target, moved, to) }
  moved
}

// The groups that are kept, and those that have to be turned on for the values `without_group`.
// It leaves out any that this layout calls a rival of one that the listing has on.
fn Layout.with_needed_groups(
  self,
  record: [u8],
  from: Size,
  target: Layout,
  scope: Scope,
  take kept: List<Size>,
  without_group: [Size],
) -> List<Size> fails ListingError {
  require from < @schema.scopes.size
  claim if without_group.is_empty() and target.are_compatible(old kept) { succeeds }
  claim if succeeds {
    target.are_compatible(result) and every group in old kept { result.has(group) }
  }

  claim if succeeds {
    every group in result {
      (old kept).has(group)
        or (target.schema.groups.get(group) is some(it)
          and not @has_rival_on(record, from, it.name)
          and any id in without_group { target.schema.group_has(group, id) })
    }
  }

  needed = needed_groups(target.schema, scope, kept, without_group)
  target.refuse_rivals(kept + needed)

  // Swaps are left out after the search, or another group could pass for the only choice.
  for group in needed {
    invariant every it in kept { (old kept + needed).has(it) }

    if not @check_has_rival_on(record, from, target.schema.groups[group].name) { kept.push(group) }
  }

  kept
}

fn Layout.check_has_rival_on(self, record: [u8], category: Size, name: Str) -> Bool {
  require category < @schema.scopes.size
  claim result == @has_rival_on(record, category, name)

  group = @schema.find_group(name) else return false
  not @schema.can_join(group, @groups_in(record, category))
}

// The groups that are chosen, and those of the listing's that can stay on beside them.
fn Layout.kept_groups(
  self,
  record: [u8],
  from: Size,
  target: Layout,
  to: Size,
  chosen: [Size],
) -> List<Size> {
  require from < @schema.scopes.size, to < target.schema.scopes.size
  claim every group: Size {
    result.has(group) == @stays_on(record, from, target, to, chosen, group)
  }

  var groups = copy chosen
  on = @groups_in(record, from)
  proof has_flags_of_scope(self, from)
  for done, old_group in on {
    invariant every group: Size {
      groups.has(group)
        == (chosen.has(group)
          or (@stays_on(record, from, target, to, chosen, group) and any it in on[..done] {
            @schema.groups[it].name == target.schema.groups[group].name
          }))
    }

    group = target.schema.find_group(@schema.groups[old_group].name) else continue
    if target.schema.scopes[to].groups.has(group) and target.schema.can_join(group, chosen) {
      groups.push(group)
    }
  }

  groups
}

// `moved` is a listing in category `to` of the target layout. It has each of the record's values
// that its category has an attribute for, and no other.
spec fn Layout.carries(
  self,
  record: [u8],
  from: Size,
  target: Layout,
  moved: [u8],
  to: Size,
) -> Bool {
  target.category_at(moved) == to
    and target.is_sound(moved, to)
    and every id in 0..target.slots.size {
      identical(
        target.value(moved, to, id),
        if target.schema.scopes[to].attributes.has(id) { @value(record, from, id) } else { none },
      )
    }
}

// The groups that can stay on do. Any other that's on has a value in it, and wasn't a rival of one
// that the listing had.
spec fn Layout.carries_groups(
  self,
  record: [u8],
  from: Size,
  target: Layout,
  moved: [u8],
  to: Size,
  chosen: [Size],
) -> Bool {
  every group in 0..target.schema.groups.size {
    if @stays_on(record, from, target, to, chosen, group) {
      target.is_on(moved, to, group)
    } else if target.is_on(moved, to, group) {
      not @has_rival_on(record, from, target.schema.groups[group].name)
        and any id in 0..target.slots.size {
          target.has_value(moved, to, id) and target.schema.group_has(group, id)
        }
    }
  }
}

// Category `to` has no attribute for any of the record's misplaced values.
spec fn Layout.leaves_misplaced(self, record: [u8], from: Size, target: Layout, to: Size) -> Bool {
  every id in 0..@slots.size {
    not (@is_misplaced(record, from, id) and @is_carried(record, from, target, to, id))
  }
}

spec fn Layout.is_carried(
  self,
  record: [u8],
  from: Size,
  target: Layout,
  to: Size,
  id: Int,
) -> Bool {
  @has_value(record, from, id)
    and target.schema.scopes.get(to) is some(scope)
    and scope.attributes.has(id)
}

// Whether the target's group is chosen, or else is on already, still offered, and has no chosen
// rival.
spec fn Layout.stays_on(
  self,
  record: [u8],
  from: Size,
  target: Layout,
  to: Size,
  chosen: [Size],
  group: Size,
) -> Bool {
  chosen.has(group)
    or (target.schema.groups.get(group) is some(it)
      and is_raised(record, @flags_of(from), :group(it.name))
      and target.schema.scopes.get(to) is some(scope)
      and scope.groups.has(group)
      and every other in chosen { not target.schema.rivals(group, other) })
}

spec fn Layout.are_carried_apart(self, record: [u8], from: Size, target: Layout, to: Size) -> Bool {
  every a, slot in target.slots {
    every b, other in target.slots {
      if a != b
          and @is_carried(record, from, target, to, a)
          and @is_carried(record, from, target, to, b) {
        slot.is_clear_of(other)
      }
    }
  }
}

spec fn Layout.values_fit(self, record: [u8], from: Size, target: Layout, to: Size) -> Bool {
  every id, slot in target.slots {
    if @is_carried(record, from, target, to, id) {
      @value(record, from, id) is some(value) and slot.kind.can_hold(value)
    }
  }
}

spec fn Layout.needs_no_new_group(
  self,
  record: [u8],
  from: Size,
  target: Layout,
  to: Size,
  chosen: [Size],
) -> Bool {
  every id in 0..target.slots.size {
    if @is_carried(record, from, target, to, id) {
      @keeps_a_holder(record, from, target, to, chosen, id)
    }
  }
}

spec fn Layout.keeps_a_holder(
  self,
  record: [u8],
  from: Size,
  target: Layout,
  to: Size,
  chosen: [Size],
  id: Int,
) -> Bool {
  (target.schema.scopes.get(to) is some(scope) and scope.core.has(id))
    or any group in 0..target.schema.groups.size {
      @stays_on(record, from, target, to, chosen, group) and target.schema.group_has(group, id)
    }
}

spec fn Layout.keeps_no_rivals(
  self,
  record: [u8],
  from: Size,
  target: Layout,
  to: Size,
  chosen: [Size],
) -> Bool {
  every a in 0..target.schema.groups.size {
    every b in 0..target.schema.groups.size {
      if target.schema.rivals(a, b) {
        not (@stays_on(record, from, target, to, chosen, a)
          and @stays_on(record, from, target, to, chosen, b))
      }
    }
  }
}
