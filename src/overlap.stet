// The check that every layout has to pass. It reads the categories themselves, so it doesn't depend
// on the graph or the search being right.
import bitset { BitSet }
import ./schema { Schema, Scope, scope_follows_tree }
import ./tree { Tree }
import ./values { Slot }

pub fn is_overlap_free(schema: Schema, slots: [Slot]) -> Bool {
  require slots.size == schema.attributes.size
  claim result == keeps_apart(schema, slots)

  for scope in schema.scopes {
    if not is_scope_overlap_free(schema, scope, slots) { return false }
  }

  true
}

// Attributes that can appear together never share a byte.
pub spec fn keeps_apart(schema: Schema, slots: [Slot]) -> Bool {
  every scope in schema.scopes { keeps_apart_in(schema, scope, slots) }
}

pub spec fn keeps_apart_in(schema: Schema, scope: Scope, slots: [Slot]) -> Bool {
  opaque
  every a in 0..slots.size {
    every b in 0..slots.size {
      if a != b and meet(schema, scope, a, b) { slots[a].is_clear_of(slots[b]) }
    }
  }
}

fn is_scope_overlap_free(schema: Schema, scope: Scope, slots: [Slot]) -> Bool {
  proved require every id: Int {
    if scope.attributes.has(id) { 0 <= id < slots.size }
  }

  proved require scope.adds_up(schema.groups)
  claim result == keeps_apart_in(schema, scope, slots)

  sharing = sharing_bytes(scope.attributes, slots)
  if scope.core.list().first_where(id => sharing.has(id)) is some(a) {
    prove any b in 0..slots.size {
      a != b and meet(schema, scope, a, b) and not slots[a].is_clear_of(slots[b])
    }

    return false
  }

  // Most rivals' attributes share bytes, so it would be slow to ask `can_meet` about each such
  // pair.
  for done, group in scope.groups {
    invariant every it in scope.groups[..done] { is_group_apart(schema, scope, slots, it) }

    own = schema.groups[group].attributes
    if own.has_any(sharing) and not is_clear_of_allies(schema, scope, slots, group) { return false }
  }

  true
}

// Those of these attributes that share a byte with another of them.
fn sharing_bytes(attributes: BitSet, slots: [Slot]) -> BitSet {
  proved require every id: Int {
    if attributes.has(id) { 0 <= id < slots.size }
  }

  claim every a in 0..slots.size {
    result.has(a)
      == (attributes.has(a) and any b in 0..slots.size {
        a != b and attributes.has(b) and not slots[a].is_clear_of(slots[b])
      })
  }

  ids = attributes.list()
  BitSet.of(ids.filter(a => ids.any(b => a != b and slots[a].overlaps(slots[b]))))
}

fn is_clear_of_allies(schema: Schema, scope: Scope, slots: [Slot], group: Size) -> Bool {
  proved require scope.adds_up(schema.groups) and scope.groups.has(group)
  proved require every id: Int {
    if scope.attributes.has(id) { 0 <= id < slots.size }
  }

  claim result == is_group_apart(schema, scope, slots, group)

  allies = allies_of(schema, scope, group).list()
  schema.groups[group].attributes.list()
    .all(a => allies.all(b => a == b or not slots[a].overlaps(slots[b])))
}

spec fn is_group_apart(schema: Schema, scope: Scope, slots: [Slot], group: Size) -> Bool {
  every a, slot in slots {
    every b, other_slot in slots {
      every other in scope.groups {
        if a != b
            and schema.group_has(group, a)
            and schema.group_has(other, b)
            and not schema.rivals(group, other) {
          slot.is_clear_of(other_slot)
        }
      }
    }
  }
}

// The attributes of the category's groups that can be on beside this one, and its own.
fn allies_of(schema: Schema, scope: Scope, group: Size) -> BitSet {
  claim every id: Int {
    result.has(id) == any other in scope.groups {
      schema.group_has(other, id) and not schema.rivals(group, other)
    }
  }

  var allies = BitSet.new()
  for other in scope.groups {
    if not schema.are_rivals(group, other) { allies.add_all(schema.groups[other].attributes) }
  }

  allies
}

// Whether one listing can have both of these attributes of its category.
pub fn can_meet(schema: Schema, scope: Scope, a: Size, b: Size) -> Bool {
  claim if scope.attributes.has(a) and scope.attributes.has(b) {
    result == meet(schema, scope, a, b)
  }

  if scope.core.has(a) or scope.core.has(b) { return true }
  scope.groups.any(first => {
    schema.groups[first].attributes.has(a) and scope.groups.any(second => {
      schema.groups[second].attributes.has(b) and not schema.are_rivals(first, second)
    })
  })
}

// The same, for claims. It's false unless the category has both attributes.
pub spec fn meet(schema: Schema, scope: Scope, a: Int, b: Int) -> Bool {
  opaque
  scope.attributes.has(a)
    and scope.attributes.has(b)
    and (scope.core.has(a) or scope.core.has(b) or any first in scope.groups {
      any second in scope.groups {
        schema.group_has(first, a)
          and schema.group_has(second, b)
          and not schema.rivals(first, second)
      }
    })
}

// Looking at pairs of groups gives the same answer as trying every listing that the tree allows.
pub proof fn meets_as_tree_says(schema: Schema, category: Size, a: Size, b: Size) {
  require category < schema.scopes.size, a < schema.attributes.size, b < schema.attributes.size
  require not schema.attributes[a].is_superseded, not schema.attributes[b].is_superseded

  spec (tree, scope) = (schema.tree, schema.scopes[category])
  spec (name, other) = (schema.attributes[a].name, schema.attributes[b].name)
  claim meet(schema, scope, a, b) == tree.brings_together(category, name, other)

  scope_follows_tree(schema, category)
  prove every group in 0..schema.groups.size {
    schema.group_has(group, a) == tree.groups[group].attributes.has(name)
      and schema.group_has(group, b) == tree.groups[group].attributes.has(other)
      and schema.groups[group].name == tree.groups[group].name
      and schema.groups[group].choice == tree.groups[group].choice
  }

  prove if scope.core.has(a) and scope.core.has(b) { tree.brings_together(category, name, other) }

  prove every first in scope.groups {
    every second in scope.groups {
      if (scope.core.has(a) or schema.group_has(first, a))
          and (scope.core.has(b) or schema.group_has(second, b))
          and not schema.rivals(first, second) {
        tree.brings_together(category, name, other)
      }
    }
  } by {
    is_example(tree, category, [first, second], name, other)
  }

  prove every on: List<Size> {
    if tree.allows(category, on)
        and tree.holds(category, on, name)
        and tree.holds(category, on, other) {
      meet(schema, scope, a, b)
    }
  }
}

proof fn is_example(tree: Tree, category: Int, on: List<Size>, a: Str, b: Str) {
  require on.size <= 2
  claim if tree.allows(category, on)
      and tree.holds(category, on, a)
      and tree.holds(category, on, b) {
    tree.brings_together(category, a, b)
  }
}
