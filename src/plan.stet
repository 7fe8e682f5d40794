// Chooses the cheapest way to convert a category's listings that's sure to be right.
part of layout

type Plan = unchanged | removed | patch(Patch) | transfer

// The plan is a safe way to take the listings of category `from` to category `to`.
spec fn Plan.suits(self, before: Layout, from: Size, after: Layout, to: Size) -> Bool {
  to < after.schema.scopes.size and match self {
    :unchanged => before.has_same_groups(from, after, to) and before.has_same_bytes(from, after, to)
    :patch(patch) =>
      before.has_same_groups(from, after, to) and patch.suits(before, from, after, to)
    :transfer => true
    :removed => false
  }
}

fn Layout.plan(self, from: Size, after: Layout, to: Size) -> Plan {
  require from < @schema.scopes.size, to < after.schema.scopes.size
  claim result.suits(self, from, after, to)

  if not @keeps_groups(from, after, to) { return :transfer }
  if @keeps_bytes(from, after, to) { :unchanged } else { :patch(Patch.new(self, from, after, to)) }
}

// Whether a record means the same in both layouts. New flags have to fit in the spare bits of the
// category's last flag byte, because nothing may depend on a byte that the category didn't use.
fn Layout.keeps_bytes(self, from: Size, after: Layout, to: Size) -> Bool {
  require from < @schema.scopes.size
  claim if result { @has_same_bytes(from, after, to) }

  old_flags = @flags.by_category[from]
  new_flags = after.flags.by_category[to]
  scope = @schema.scopes[from]
  @record_size == after.record_size
    and scope.name == after.schema.scopes[to].name
    and old_flags == new_flags.first_items(old_flags.size)
    and old_flags.size.ceil_div(8) == new_flags.size.ceil_div(8)
    and scope.attributes.list().all(id => @slots[id] == after.slots[id])
}

// Whether it's certain that no listing will have two rival groups on, or need another group for a
// value that it keeps.
fn Layout.keeps_groups(self, from: Size, after: Layout, to: Size) -> Bool {
  claim if result { @has_same_groups(from, after, to) }

  old_scope = @schema.scopes[from]
  new_scope = after.schema.scopes[to]
  var optional = copy new_scope.attributes
  optional.remove_all(new_scope.core)
  if optional.has_any(old_scope.core) { return false }

  var kept = List<(Size, Size)>()
  for done, old_group in old_scope.groups {
    invariant every it in old_scope.groups[..done] { @strands_nothing(it, after, to) }
    invariant every it in old_scope.groups[..done] {
      every group in new_scope.groups {
        if @is_same_group(it, after, group) { kept.has((it, group)) }
      }
    }

    var stranded = copy @schema.groups[old_group].attributes
    name = @schema.groups[old_group].name
    if after.schema.find_group(name) is some(new_group) and new_scope.groups.has(new_group) {
      stranded.remove_all(after.schema.groups[new_group].attributes)
      kept.push((old_group, new_group))
    }

    if stranded.has_any(optional) { return false }
  }

  kept.all(
    a => kept.all(b => @schema.are_rivals(a.0, b.0) or not after.schema.are_rivals(a.1, b.1))
  )
}

spec fn Layout.has_same_bytes(self, from: Size, after: Layout, to: Size) -> Bool {
  (old_flags, new_flags) = (@flags_of(from), after.flags_of(to))
  @record_size == after.record_size
    and @schema.scopes.get(from) is some(scope)
    and after.schema.scopes.get(to)?.name == scope.name
    and old_flags.is_prefix_of(new_flags)
    and old_flags.size.ceil_div(8) == new_flags.size.ceil_div(8)
    and every id, slot in @slots {
      if scope.attributes.has(id) { after.slots.get(id) == slot }
    }
}

spec fn Layout.has_same_groups(self, from: Size, after: Layout, to: Size) -> Bool {
  @schema.scopes.get(from) is some(old_scope)
    and after.schema.scopes.get(to) is some(new_scope)
    and every id: Int {
      if old_scope.core.has(id) and new_scope.attributes.has(id) { new_scope.core.has(id) }
    }
    and every group in old_scope.groups { @strands_nothing(group, after, to) }
    and every old_a in old_scope.groups {
      every old_b in old_scope.groups {
        every a in new_scope.groups {
          every b in new_scope.groups {
            if @is_same_group(old_a, after, a)
                and @is_same_group(old_b, after, b)
                and after.schema.rivals(a, b) {
              @schema.rivals(old_a, old_b)
            }
          }
        }
      }
    }
}

// Each of the group's attributes that the new category has is in its core, or still in that group.
spec fn Layout.strands_nothing(self, old_group: Size, after: Layout, to: Size) -> Bool {
  after.schema.scopes.get(to) is some(scope) and every id: Int {
    if @schema.group_has(old_group, id) and scope.attributes.has(id) and not scope.core.has(id) {
      any group in scope.groups {
        @is_same_group(old_group, after, group) and after.schema.group_has(group, id)
      }
    }
  }
}

spec fn Layout.is_same_group(self, old_group: Size, after: Layout, group: Size) -> Bool {
  @schema.groups.get(old_group) is some(it) and after.schema.groups.get(group)?.name == it.name
}

// If the groups are the same, a listing's groups can stay as they are, and its values stay apart.
proof fn Route.groups_can_stay(self, record: [u8]) {
  require @before.has_same_groups(@from, @after, @to), @before.is_sound(record, @from)
  claim @needs_no_new_group(record, [])
  claim @keeps_no_rivals(record, [])
  claim @are_carried_apart(record)

  spec (old_scope, scope) = (@before.schema.scopes[@from], @after.schema.scopes[@to])
  prove every id in 0..@after.slots.size {
    if @is_carried(record, id) { @keeps_a_holder(record, [], id) }
  } by {
    @keeps_its_holder(record, id)
  }

  prove @keeps_no_rivals(record, []) by {
    has_flags_of_scope(@before, @from)
    prove are_flags_of(@before.flags_of(@from), @before.schema, @from)
    prove every group in 0..@after.schema.groups.size {
      if @stays_on(record, [], group) {
        any it in old_scope.groups {
          @before.is_same_group(it, @after, group) and @before.is_on(record, @from, it)
        }
      }
    }
  }

  prove overlap.keeps_apart_in(@after.schema, scope, @after.slots)
  prove every a in 0..@after.slots.size {
    every b in 0..@after.slots.size {
      if @is_carried(record, a) and @is_carried(record, b) {
        overlap.meet(@after.schema, scope, a, b)
      }
    }
  }
}

proof fn Route.keeps_its_holder(self, record: [u8], id: Size) {
  require @before.has_same_groups(@from, @after, @to), @before.has_holder(record, @from, id)
  require @after.schema.scopes[@to].attributes.has(id)
  claim @keeps_a_holder(record, [], id)

  has_flags_of_scope(@before, @from)
  prove every it in 0..@before.schema.groups.size {
    if @before.is_on(record, @from, it) and @before.schema.group_has(it, id) {
      @keeps_a_holder(record, [], id)
    }
  } by {
    prove @before.strands_nothing(it, @after, @to)
  }
}

// Each bit that's set in `out` is for a flag that's raised in the record, and has the same value.
spec fn Route.adds_nothing(self, record: [u8], out: [u8]) -> Bool {
  @after.category_at(out) == @to
    and @after.has_no_stray_bits(out, @to)
    and every bit, flag in @after.flags_of(@to) {
      if bit_in(out, bit) {
        is_raised(record, @before.flags_of(@from), flag)
          and if flag is :attribute(id) {
            id < @before.slots.size
              and id < @after.slots.size
              and identical(@after.slots[id].value_in(out), @before.slots[id].value_in(record))
          }
      }
    }
}

spec fn Route.loses_nothing(self, record: [u8], out: [u8]) -> Bool {
  every bit, flag in @after.flags_of(@to) {
    if is_raised(record, @before.flags_of(@from), flag) { bit_in(out, bit) }
  }
}

proof fn Route.is_carried_whole(self, record: [u8], out: [u8]) {
  require @before.has_same_groups(@from, @after, @to), @before.is_sound(record, @from)
  require @adds_nothing(record, out), @loses_nothing(record, out)
  claim @carries(record, out)
  claim @carries_groups(record, out, [])

  @groups_can_stay(record)
  has_flags_of_scope(@after, @to)
  prove every group in 0..@after.schema.groups.size {
    @after.is_on(out, @to, group) == @stays_on(record, [], group)
  }

  prove every id in 0..@after.slots.size {
    @after.has_value(out, @to, id) == @is_carried(record, id)
  }
}

// A listing whose category is unchanged means the same in the next layout.
proof fn Route.needs_no_conversion(self, record: [u8]) {
  require @before.has_same_bytes(@from, @after, @to), @before.has_same_groups(@from, @after, @to)
  require @before.is_sound(record, @from), @after.category_at(record) == @to
  claim @carries(record, record)
  claim @carries_groups(record, record, [])

  has_flags_of_scope(@before, @from)
  has_flags_of_scope(@after, @to)
  @is_carried_whole(record, record)
}
