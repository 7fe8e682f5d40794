// Carries a listing into another category, or another layout.
part of layout

// Keeps the values and groups that the new category also has, and clears the rest. `groups` are
// turned on, in place of their rivals.
//
// If a kept value needs a group, and just one could hold it, that group is turned on too. Otherwise
// the change is refused, so that no common value is lost and no group is guessed.
pub fn Layout.change_category(self, edit record: [u8], category: Str, groups: [Str] = [])
    fails TreeError | ListingError {
  claim if fails { record == old record }

  from = @category_in(record) else fail ListingError.blank_record
  to = @schema.category_id(category)
  changed = @transfer(record, from, self, to, @allowed_groups(to, groups))
  record.copy_from(changed)
}

// Returns the listing as a new record of category `to` in the `target` layout. That starts from
// zeros, so nothing that's left behind survives in its unused bytes.
fn Layout.transfer(
  self,
  record: [u8],
  from: Size,
  target: Layout,
  to: Size,
  chosen: [Size] = [],
) -> List<u8> fails ListingError {
  scope = target.schema.scopes[to]
  var groups = copy chosen
  for old_group in @groups_in(record, from) {
    group = target.schema.find_group(@schema.groups[old_group].name) else continue
    if scope.groups.has(group) and target.schema.can_join(group, chosen) { groups.push(group) }
  }

  var moved = target.empty_record(to, groups), needed = List<Size>(), without_group = List<Size>()
  for bit, flag in @flags.by_category[from] {
    :attribute(id) = flag else continue
    if not is_set(record, bit) { continue }
    new_bit = target.flags.attribute_bit(to, id) else continue
    if not target.has_room_for(moved, to, id) {
      without_group.push(id)
      if target.schema.groups_to_hold(id, scope, groups) is [only] { needed.push(only) }
    }

    target.put(edit moved, id, new_bit, @load(record, id))
  }

  groups.extend(needed)
  target.refuse_rivals(groups)
  target.write_groups(edit moved, to, groups)
  for id in without_group {
    if not target.has_room_for(moved, to, id) { fail :needs_group(target.name_of(id)) }
  }

  moved
}
