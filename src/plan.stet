// Chooses the cheapest way to convert a category's listings that's sure to be right.
part of layout

type Plan = unchanged | removed | patch(Patch) | transfer

// One category's part of a layout, which is all that a plan depends on.
type Side { record_size: Size, schema: read Schema, category: Size, flags: [Flag], slots: [Slot] }
  claim are_flags_of(@flags, @schema, @category) and @slots.size == @schema.attributes.size

fn Layout.side(self, category: Size) -> Side {
  proved require category < @schema.scopes.size

  flags = @flags.by_category[category]
  Side { record_size: @record_size, schema: @schema, category, flags, slots: @slots }
}

fn Draft.side(self, category: Size) -> Side {
  proved require category < @schema.scopes.size

  flags = @flags.by_category[category]
  Side { record_size: @record_size, schema: @schema, category, flags, slots: @slots }
}

fn Side.scope(self) -> read Scope { @schema.scopes[@category] }

// The plan is a safe way to take listings from one side to the other.
spec fn Plan.suits(self, was: Side, now: Side) -> Bool {
  match self {
    :unchanged => has_same_groups(was, now) and has_same_bytes(was, now)
    :patch(patch) => has_same_groups(was, now) and patch.suits(was, now)
    :transfer => true
    :removed => false
  }
}

fn Plan.new(was: Side, now: Side) -> Plan {
  claim result.suits(was, now)

  if not keeps_groups(was, now) { return :transfer }
  if keeps_bytes(was, now) { :unchanged } else { :patch(Patch.new(was, now)) }
}

// Whether a record means the same on both sides. New flags have to fit in the spare bits of the
// category's last flag byte, because nothing may depend on a byte that the category didn't use.
fn keeps_bytes(was: Side, now: Side) -> Bool {
  claim if result { has_same_bytes(was, now) }

  was.record_size == now.record_size
    and was.scope().name == now.scope().name
    and was.flags == now.flags.first_items(was.flags.size)
    and was.flags.size.ceil_div(8) == now.flags.size.ceil_div(8)
    and was.scope().attributes.list().all(id => was.slots[id] == now.slots[id])
}

// Whether it's certain that no listing will have two rival groups on, or need another group for a
// value that it keeps.
fn keeps_groups(was: Side, now: Side) -> Bool {
  claim if result { has_same_groups(was, now) }

  old_scope = was.scope()
  new_scope = now.scope()
  var optional = copy new_scope.attributes
  optional.remove_all(new_scope.core)
  if optional.has_any(old_scope.core) { return false }

  var kept = List<(Size, Size)>()
  for done, old_group in old_scope.groups {
    invariant every it in old_scope.groups[..done] { strands_nothing(was, it, now) }
    invariant every it in old_scope.groups[..done] {
      every group in new_scope.groups {
        if is_same_group(was, it, now, group) { kept.has((it, group)) }
      }
    }

    var stranded = copy was.schema.groups[old_group].attributes
    name = was.schema.groups[old_group].name
    if now.schema.find_group(name) is some(new_group) and new_scope.groups.has(new_group) {
      stranded.remove_all(now.schema.groups[new_group].attributes)
      kept.push((old_group, new_group))
    }

    if stranded.has_any(optional) { return false }
  }

  kept.all(
    a => kept.all(b => was.schema.are_rivals(a.0, b.0) or not now.schema.are_rivals(a.1, b.1))
  )
}

spec fn has_same_bytes(was: Side, now: Side) -> Bool {
  was.record_size == now.record_size
    and was.scope().name == now.scope().name
    and was.flags.is_prefix_of(now.flags)
    and was.flags.size.ceil_div(8) == now.flags.size.ceil_div(8)
    and every id, slot in was.slots {
      if was.scope().attributes.has(id) { now.slots.get(id) == slot }
    }
}

spec fn has_same_groups(was: Side, now: Side) -> Bool {
  (old_scope, new_scope) = (was.scope(), now.scope())
  every id: Int {
    if old_scope.core.has(id) and new_scope.attributes.has(id) { new_scope.core.has(id) }
  }
    and every group in old_scope.groups { strands_nothing(was, group, now) }
    and every old_a in old_scope.groups {
      every old_b in old_scope.groups {
        every a in new_scope.groups {
          every b in new_scope.groups {
            if is_same_group(was, old_a, now, a)
                and is_same_group(was, old_b, now, b)
                and now.schema.rivals(a, b) {
              was.schema.rivals(old_a, old_b)
            }
          }
        }
      }
    }
}

// Each of the group's attributes that the new category has is in its core, or still in that group.
spec fn strands_nothing(was: Side, old_group: Size, now: Side) -> Bool {
  scope = now.scope()
  every id: Int {
    if was.schema.group_has(old_group, id) and scope.attributes.has(id) and not scope.core.has(id) {
      any group in scope.groups {
        is_same_group(was, old_group, now, group) and now.schema.group_has(group, id)
      }
    }
  }
}

spec fn is_same_group(was: Side, old_group: Size, now: Side, group: Size) -> Bool {
  was.schema.groups.get(old_group) is some(it) and now.schema.groups.get(group)?.name == it.name
}

spec fn Route.was(self) -> Side { @before.side(@from) }

spec fn Route.now(self) -> Side { @after.side(@to) }

// If the groups are the same, a listing's groups can stay as they are, and its values stay apart.
proof fn Route.groups_can_stay(self, record: [u8]) {
  require has_same_groups(@was(), @now()), @before.is_sound(record, @from)
  claim @needs_no_new_group(record, [])
  claim @keeps_no_rivals(record, [])
  claim @are_carried_apart(record)

  spec (old_scope, scope) = (@before.schema.scopes[@from], @after.schema.scopes[@to])
  prove every id in 0..@after.slots.size {
    if @is_carried(record, id) { @keeps_a_holder(record, [], id) }
  } by {
    @keeps_its_holder(record, id)
  }

  prove @keeps_no_rivals(record, []) by {
    has_flags_of_scope(@before, @from)
    prove are_flags_of(@before.flags_of(@from), @before.schema, @from)
    prove every group in 0..@after.schema.groups.size {
      if @stays_on(record, [], group) {
        any it in old_scope.groups {
          is_same_group(@was(), it, @now(), group) and @before.is_on(record, @from, it)
        }
      }
    }
  }

  prove overlap.keeps_apart_in(@after.schema, scope, @after.slots)
  prove every a in 0..@after.slots.size {
    every b in 0..@after.slots.size {
      if @is_carried(record, a) and @is_carried(record, b) {
        overlap.meet(@after.schema, scope, a, b)
      }
    }
  }
}

proof fn Route.keeps_its_holder(self, record: [u8], id: Size) {
  require has_same_groups(@was(), @now()), @before.has_holder(record, @from, id)
  require @after.schema.scopes[@to].attributes.has(id)
  claim @keeps_a_holder(record, [], id)

  has_flags_of_scope(@before, @from)
  prove every it in 0..@before.schema.groups.size {
    if @before.is_on(record, @from, it) and @before.schema.group_has(it, id) {
      @keeps_a_holder(record, [], id)
    }
  } by {
    prove strands_nothing(@was(), it, @now())
  }
}

// Each bit that's set in `out` is for a flag that's raised in the record, and has the same value.
spec fn Route.adds_nothing(self, record: [u8], out: [u8]) -> Bool {
  @after.category_at(out) == @to
    and @after.has_no_stray_bits(out, @to)
    and every bit, flag in @after.flags_of(@to) {
      if bit_in(out, bit) {
        is_raised(record, @before.flags_of(@from), flag)
          and if flag is :attribute(id) {
            id < @before.slots.size
              and id < @after.slots.size
              and identical(@after.slots[id].value_in(out), @before.slots[id].value_in(record))
          }
      }
    }
}

spec fn Route.loses_nothing(self, record: [u8], out: [u8]) -> Bool {
  every bit, flag in @after.flags_of(@to) {
    if is_raised(record, @before.flags_of(@from), flag) { bit_in(out, bit) }
  }
}

proof fn Route.is_carried_whole(self, record: [u8], out: [u8]) {
  require has_same_groups(@was(), @now()), @before.is_sound(record, @from)
  require @adds_nothing(record, out), @loses_nothing(record, out)
  claim @carries(record, out)
  claim @carries_groups(record, out, [])

  @groups_can_stay(record)
  has_flags_of_scope(@after, @to)
  prove every group in 0..@after.schema.groups.size {
    @after.is_on(out, @to, group) == @stays_on(record, [], group)
  }

  prove every id in 0..@after.slots.size {
    @after.has_value(out, @to, id) == @is_carried(record, id)
  }
}

// A listing whose category is unchanged means the same in the next layout.
proof fn Route.needs_no_conversion(self, record: [u8]) {
  require has_same_bytes(@was(), @now()), has_same_groups(@was(), @now())
  require @before.is_sound(record, @from), @after.category_at(record) == @to
  claim @carries(record, record)
  claim @carries_groups(record, record, [])

  has_flags_of_scope(@before, @from)
  has_flags_of_scope(@after, @to)
  @is_carried_whole(record, record)
}
