// Carries a listing into another category, or another layout.
part of layout

import ./grouping { needed_groups }

// The way from a category of one layout to a category of the next, or of the same one.
type Route { before: read Layout, from: Size, after: read Layout, to: Size }
  claim @from < @before.schema.scopes.size and @to < @after.schema.scopes.size

// Keeps the values and groups that the new category also has, and clears the rest. `groups` are
// turned on, in place of their rivals.
//
// The groups that the kept values can't do without are turned on too, apart from rivals of those
// that the listing had. If that isn't enough, the change is refused, so that no common value is
// lost and no group is guessed or swapped.
pub fn Layout.change_category(self, edit record: [u8], category: Str, groups: [Str] = [])
    fails TreeError | ListingError {
  claim if fails { record == old record }
  claim if @is_unreadable(old record) { fails }
  claim if succeeds and @category_at(old record) is some(from) {
    @category_at(record) is some(to)
      and @schema.scopes[to].name == category
      and @route(from, to).carries(old record, record)
      and @route(from, to).leaves_misplaced(old record)
  }

  // A group is on if it's named, or if it was on, is still offered and has no rival that's named.
  claim if succeeds
      and @category_at(old record) is some(from)
      and @category_at(record) is some(to) {
    every group, it in @schema.groups {
      if groups.has(it.name)
          or (@is_on(old record, from, group)
            and @schema.scopes[to].groups.has(group)
            and every other, named in @schema.groups {
              not (groups.has(named.name) and @schema.rivals(group, other))
            }) {
        @is_on(record, to, group)
      }
    }
  }

  // Any other group that's on has one of the listing's values, and is no rival of one that it had.
  claim if succeeds
      and @category_at(old record) is some(from)
      and @category_at(record) is some(to) {
    every group, it in @schema.groups {
      if @is_on(record, to, group)
          and not groups.has(it.name)
          and not @is_on(old record, from, group) {
        not @has_rival_on(old record, from, it.name) and any id in 0..@slots.size {
          @has_value(record, to, id) and @schema.group_has(group, id)
        }
      }
    }
  }

  // Unless it would have to turn a group on, the change isn't refused.
  claim if @category_at(old record) is some(from) and @is_sound(old record, from) {
    if groups.is_empty()
        and @schema.find_category(category) is some(to)
        and @route(from, to).needs_no_new_group(old record, []) {
      succeeds
    }
  }

  from = @category_in(record) else fail ListingError.blank_record
  to = @schema.category_id(category)
  route = Route { before: self, from, after: self, to }
  chosen = @allowed_groups(to, groups)
  prove if groups.is_empty() { chosen.is_empty() }
  prove if @is_sound(record, from) {
    route.values_fit(record) and route.keeps_no_rivals(record, [])
  }

  changed = route.transfer(record, chosen)
  record.copy_from(changed)
}

// Returns the listing as a new record of category `to`. That starts from zeros, so nothing that's
// left behind survives in its unused bytes.
fn Route.transfer(self, record: [u8], chosen: [Size] = []) -> List<u8> fails ListingError {
  proved require record.size == @before.record_size
  proved require every group in chosen { @after.schema.scopes[@to].groups.has(group) }
  claim if succeeds { @after.category_at(result) == @to }
  claim if succeeds { @carries(record, result) }
  claim if succeeds { @leaves_misplaced(record) }
  claim if succeeds { @carries_groups(record, result, chosen) }
  claim if @before.is_sound(record, @from)
      and @values_fit(record)
      and @needs_no_new_group(record, chosen)
      and @keeps_no_rivals(record, chosen) {
    succeeds
  }

  proof has_flags_of_scope(@after, @to)
  kept = @kept_groups(record, chosen)
  var moved = @after.empty_record(@to, kept)
  spec (staying, empty) = (kept, moved)
  without_holder = @copy_values(record, edit moved)
  proof @starts_from_kept(record, chosen, staying, empty, moved, without_holder)
  groups = @with_needed_groups(record, kept, without_holder)
  @after.write_groups(edit moved, @to, groups)
  proof @holds_every_value(record, chosen, staying, without_holder, groups, moved)
  moved
}

// The groups that are chosen, and those of the listing's that can stay on beside them.
fn Route.kept_groups(self, record: [u8], chosen: [Size]) -> List<Size> {
  claim every group: Size { result.has(group) == @stays_on(record, chosen, group) }

  var groups = copy chosen
  on = @before.groups_in(record, @from)
  proof has_flags_of_scope(@before, @from)
  for done, old_group in on {
    invariant every group: Size {
      groups.has(group)
        == (chosen.has(group)
          or (@stays_on(record, chosen, group) and any it in on[..done] {
            @before.schema.groups[it].name == @after.schema.groups[group].name
          }))
    }

    group = @after.schema.find_group(@before.schema.groups[old_group].name) else continue
    if @after.schema.scopes[@to].groups.has(group) and @after.schema.can_join(group, chosen) {
      groups.push(group)
    }
  }

  groups
}

// Copies the values that the new category has an attribute for into `moved`, which has none yet,
// and fails if one is damaged or doesn't fit. Returns those that have no holder there.
inline fn Route.copy_values(self, record: [u8], edit moved: [u8]) -> List<Size> fails ListingError {
  proved require record.size == @before.record_size
  proved require @after.category_at(moved) == @to and @after.has_no_stray_bits(moved, @to)
  proved require every id in 0..@after.slots.size { not @after.has_value(moved, @to, id) }
  claim if @before.is_sound(record, @from) and @values_fit(record) { succeeds }
  claim if succeeds {
    @has_copied(record, old moved, moved, result) and every id in 0..@after.slots.size {
      @after.has_value(moved, @to, id) == @is_carried(record, id)
    }
  }

  proof has_flags_of_scope(@before, @from)
  proof has_flags_of_scope(@after, @to)
  var without_holder = List<Size>()
  for bit, flag in @before.flags.by_category[@from] {
    invariant @has_copied(record, old moved, moved, without_holder)
    invariant every id in 0..@after.slots.size {
      @after.has_value(moved, @to, id)
        == (@is_carried(record, id) and @before.flags_of(@from)[..bit].has(:attribute(id)))
    }

    :attribute(id) = flag else continue
    if not is_set(record, bit) { continue }
    new_bit = @after.flags.attribute_bit(@to, id) else continue
    if @before.check_is_misplaced(record, @from, id) { fail :damaged_value(@after.name_of(id)) }
    if not @after.check_has_holder(moved, @to, id) { without_holder.push(id) }
    spec partial = moved
    @copy_value(record, edit moved, id, new_bit)
    proof raises_one(@after, partial, moved, @to, id, new_bit)
  }

  without_holder
}

// A failure names the attribute as the new layout does.
inline fn Route.copy_value(self, record: [u8], edit out: [u8], id: Size, bit: Size)
    fails ListingError {
  value = @before.slots[id].load(record) else fail :damaged_value(@after.name_of(id))
  @after.put(edit out, id, bit, value)
}

// The groups that are kept, and those that have to be turned on for the values `without_holder`.
// It fails if that would take a guess, two rivals, or a rival of one that the listing has on.
fn Route.with_needed_groups(
  self,
  record: [u8],
  take kept: List<Size>,
  without_holder: [Size],
) -> List<Size> fails ListingError {
  claim if without_holder.is_empty() and @after.are_compatible(old kept) { succeeds }
  claim if succeeds { @add_just_holders(record, old kept, without_holder, result) }

  needed = needed_groups(@after.schema, @after.schema.scopes[@to], kept, without_holder)
  @after.refuse_rivals(kept + needed)

  // Swaps are left out after the search, or another group could pass for the only choice.
  for group in needed {
    invariant every it in kept { (old kept + needed).has(it) }

    if not @before.check_has_rival_on(record, @from, @after.schema.groups[group].name) {
      kept.push(group)
    }
  }

  for id in without_holder {
    is_held = kept.any(group => @after.schema.groups[group].attributes.has(id))
    if not is_held { fail :needs_group(@after.name_of(id)) }
  }

  kept
}

fn Layout.check_has_rival_on(self, record: [u8], category: Size, name: Str) -> Bool {
  require category < @schema.scopes.size
  claim result == @has_rival_on(record, category, name)

  group = @schema.find_group(name) else return false
  not @schema.can_join(group, @groups_in(record, category))
}
