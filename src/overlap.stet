// The check that every layout has to pass. It reads the categories themselves, so it doesn't depend
// on the graph or the search being right.
import ./schema { Schema, Scope }
import ./values { Slot }

pub fn is_overlap_free(schema: Schema, slots: [Slot]) -> Bool {
  claim result == keeps_apart(schema, slots)

  for scope in schema.scopes {
    if not is_scope_overlap_free(schema, scope, slots) { return false }
  }

  true
}

// Attributes that can appear together never share a byte.
pub spec fn keeps_apart(schema: Schema, slots: [Slot]) -> Bool {
  every scope in schema.scopes { keeps_apart_in(schema, scope, slots) }
}

pub spec fn keeps_apart_in(schema: Schema, scope: Scope, slots: [Slot]) -> Bool {
  every a in 0..slots.size {
    every b in 0..slots.size {
      if scope.attributes.has(a) and scope.attributes.has(b) {
        not clash(schema, scope, slots, a, b)
      }
    }
  }
}

fn is_scope_overlap_free(schema: Schema, scope: Scope, slots: [Slot]) -> Bool {
  claim result == keeps_apart_in(schema, scope, slots)

  ids = scope.attributes.list()
  for a in ids {
    for b in ids {
      if clash(schema, scope, slots, a, b) { return false }
    }
  }

  prove every a in ids {
    every b in ids { not clash(schema, scope, slots, a, b) }
  }

  true
}

fn clash(schema: Schema, scope: Scope, slots: [Slot], a: Size, b: Size) -> Bool {
  shares_a_byte = slots[a].offset < slots[b].end() and slots[b].offset < slots[a].end()
  a != b and shares_a_byte and can_meet(schema, scope, a, b)
}

// Whether one listing can have both of these attributes of its category.
pub fn can_meet(schema: Schema, scope: Scope, a: Size, b: Size) -> Bool {
  if scope.core.has(a) or scope.core.has(b) { return true }
  scope.groups.any(first => {
    schema.groups[first].attributes.has(a) and scope.groups.any(second => {
      schema.groups[second].attributes.has(b) and not schema.are_rivals(first, second)
    })
  })
}
