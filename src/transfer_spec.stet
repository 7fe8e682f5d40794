// What it means to carry a listing along a route, for the claims about it.
part of layout

spec fn Layout.route(self, from: Size, to: Size) -> Route {
  require from < @schema.scopes.size and to < @schema.scopes.size

  Route { before: self, from, after: self, to }
}

// `moved` is a listing in category `to` of the new layout. It has each of the record's values
// that its category has an attribute for, and no other.
spec fn Route.carries(self, record: [u8], moved: [u8]) -> Bool {
  @after.category_at(moved) == @to
    and @after.is_sound(moved, @to)
    and every id in 0..@after.slots.size {
      identical(
        @after.value(moved, @to, id),
        if @after.schema.scopes[@to].attributes.has(id) {
          @before.value(record, @from, id)
        } else {
          none
        },
      )
    }
}

// The groups that can stay on do. Any other that's on has a value in it, and wasn't a rival of one
// that the listing had.
spec fn Route.carries_groups(self, record: [u8], moved: [u8], chosen: [Size]) -> Bool {
  every group in 0..@after.schema.groups.size {
    if @stays_on(record, chosen, group) {
      @after.is_on(moved, @to, group)
    } else if @after.is_on(moved, @to, group) {
      not @before.has_rival_on(record, @from, @after.schema.groups[group].name)
        and any id in 0..@after.slots.size {
          @after.has_value(moved, @to, id) and @after.schema.group_has(group, id)
        }
    }
  }
}

// Category `to` has no attribute for any of the record's misplaced values.
spec fn Route.leaves_misplaced(self, record: [u8]) -> Bool {
  every id in 0..@before.slots.size {
    not (@before.is_misplaced(record, @from, id) and @is_carried(record, id))
  }
}

spec fn Route.is_carried(self, record: [u8], id: Int) -> Bool {
  @before.has_value(record, @from, id) and @after.schema.scopes[@to].attributes.has(id)
}

// Whether the new layout's group is chosen, or else is on already, still offered, and has no chosen
// rival.
spec fn Route.stays_on(self, record: [u8], chosen: [Size], group: Size) -> Bool {
  chosen.has(group)
    or (@after.schema.groups.get(group) is some(it)
      and is_raised(record, @before.flags_of(@from), :group(it.name))
      and @after.schema.scopes[@to].groups.has(group)
      and every other in chosen { not @after.schema.rivals(group, other) })
}

// `moved` is `empty` with some of the record's values, none of them damaged. They read as they did
// unless two share a byte, and `without_holder` lists just those that have no holder yet.
spec fn Route.has_copied(
  self,
  record: [u8],
  empty: [u8],
  moved: [u8],
  without_holder: [Size],
) -> Bool {
  @after.category_at(moved) == @to
    and @after.has_no_stray_bits(moved, @to)
    and @after.keeps_groups_on(empty, moved, @to)
    and every id in 0..@after.slots.size {
      if @after.has_value(moved, @to, id) {
        id < @before.slots.size
          and not @before.is_damaged(record, @from, id)
          and (@after.has_holder(empty, @to, id) or without_holder.has(id))
          and if @are_carried_apart(record) {
            identical(@after.slots[id].value_in(moved), @before.slots[id].value_in(record))
          }
      }
    }
    and every id in without_holder {
      @is_carried(record, id) and not @after.has_holder(empty, @to, id)
    }
}

spec fn Route.are_carried_apart(self, record: [u8]) -> Bool {
  every a, slot in @after.slots {
    every b, other in @after.slots {
      if a != b and @is_carried(record, a) and @is_carried(record, b) { slot.is_clear_of(other) }
    }
  }
}

spec fn Route.values_fit(self, record: [u8]) -> Bool {
  every id, slot in @after.slots {
    if @is_carried(record, id) {
      @before.value(record, @from, id) is some(value) and slot.kind.can_hold(value)
    }
  }
}

spec fn Route.needs_no_new_group(self, record: [u8], chosen: [Size]) -> Bool {
  every id in 0..@after.slots.size {
    if @is_carried(record, id) { @keeps_a_holder(record, chosen, id) }
  }
}

spec fn Route.keeps_a_holder(self, record: [u8], chosen: [Size], id: Int) -> Bool {
  @after.schema.scopes[@to].core.has(id) or any group in 0..@after.schema.groups.size {
    @stays_on(record, chosen, group) and @after.schema.group_has(group, id)
  }
}

spec fn Route.keeps_no_rivals(self, record: [u8], chosen: [Size]) -> Bool {
  every a in 0..@after.schema.groups.size {
    every b in 0..@after.schema.groups.size {
      if @after.schema.rivals(a, b) {
        not (@stays_on(record, chosen, a) and @stays_on(record, chosen, b))
      }
    }
  }
}

// `groups` are those that are kept, and others that hold the values `without_holder`. No two are
// rivals, and none is a swap.
spec fn Route.add_just_holders(
  self,
  record: [u8],
  kept: [Size],
  without_holder: [Size],
  groups: [Size],
) -> Bool {
  @after.are_compatible(groups)
    and every group in kept { groups.has(group) }
    and every id in without_holder {
      any group in groups { @after.schema.group_has(group, id) }
    }
    and every group in groups {
      kept.has(group)
        or (@after.schema.groups.get(group) is some(it)
          and @after.schema.scopes[@to].groups.has(group)
          and not @before.has_rival_on(record, @from, it.name)
          and any id in without_holder { @after.schema.group_has(group, id) })
    }
}

// Once the values are copied, those without a holder are just the ones that no kept group holds.
proof fn Route.starts_from_kept(
  self,
  record: [u8],
  chosen: [Size],
  kept: [Size],
  empty: [u8],
  copied: [u8],
  without_holder: [Size],
) {
  require every group in chosen { @after.schema.scopes[@to].groups.has(group) }
  require every group: Size { kept.has(group) == @stays_on(record, chosen, group) }
  require @after.has_on(empty, @to, kept), @has_copied(record, empty, copied, without_holder)
  claim if @needs_no_new_group(record, chosen) { without_holder.is_empty() }
  claim if @keeps_no_rivals(record, chosen) { @after.are_compatible(kept) }
  claim every id in without_holder { id < @after.slots.size and @is_carried(record, id) }
  claim every id in 0..@after.slots.size {
    if @after.has_value(copied, @to, id) {
      @keeps_a_holder(record, chosen, id) or without_holder.has(id)
    }
  }

  has_flags_of_scope(@after, @to)
  prove every id in 0..@after.slots.size {
    @after.has_holder(empty, @to, id) == @keeps_a_holder(record, chosen, id)
  }
}

// Once the needed groups are on, every value has a holder, and so no two share a byte.
proof fn Route.holds_every_value(
  self,
  record: [u8],
  chosen: [Size],
  kept: [Size],
  without_holder: [Size],
  groups: [Size],
  moved: [u8],
) {
  require every group in chosen { @after.schema.scopes[@to].groups.has(group) }
  require every group: Size { kept.has(group) == @stays_on(record, chosen, group) }
  require @add_just_holders(record, kept, without_holder, groups), @after.has_on(moved, @to, groups)
  require every id in without_holder { id < @after.slots.size and @is_carried(record, id) }
  require every id in 0..@after.slots.size {
    @after.has_value(moved, @to, id) == @is_carried(record, id)
      and if @is_carried(record, id) {
        @keeps_a_holder(record, chosen, id) or without_holder.has(id)
      }
  }

  claim @after.has_no_rivals(moved, @to) and @carries_groups(record, moved, chosen)
  claim every id in 0..@after.slots.size {
    if @after.has_value(moved, @to, id) { @after.has_holder(moved, @to, id) }
  }

  claim @are_carried_apart(record)

  prove every group in groups { @after.is_on(moved, @to, group) }
  prove every id in without_holder { @after.has_holder(moved, @to, id) }

  are_apart(@after, moved, @to)
}
