// What a tree says, in its own names. The proofs hold the package to these definitions, which use
// none of its code. Categories and groups are given by their positions in the tree.
part of tree

// Whether the category, or one of its ancestors, lists the attribute.
pub spec fn Tree.gives(self, category: Int, attribute: Str) -> Bool {
  opaque
  any at, ancestor in @categories {
    @is_under(category, at) and ancestor.attributes.has(attribute)
  }
}

// Whether the category, or one of its ancestors, lists the group.
pub spec fn Tree.offers(self, category: Int, group: Str) -> Bool {
  opaque
  any at, ancestor in @categories { @is_under(category, at) and ancestor.groups.has(group) }
}

// Whether the category has the attribute, if only in a group.
pub spec fn Tree.has(self, category: Int, attribute: Str) -> Bool {
  @gives(category, attribute) or any group in @groups {
    @offers(category, group.name) and group.attributes.has(attribute)
  }
}

pub spec fn Tree.are_rivals(self, a: Size, b: Size) -> Bool {
  a != b
    and a < @groups.size
    and b < @groups.size
    and @groups[a].choice is not none
    and @groups[a].choice == @groups[b].choice
}

// Whether a listing in the category may have these groups on: all are offered, and none are rivals.
pub spec fn Tree.allows(self, category: Int, on: [Size]) -> Bool {
  every group in on {
    group < @groups.size and @offers(category, @groups[group].name)
  }
    and every a in on {
      every b in on {
        a == b or @groups[a].choice is none or @groups[a].choice != @groups[b].choice
      }
    }
}

// Whether a listing in the category, with these groups on, can have the attribute.
pub spec fn Tree.holds(self, category: Int, on: [Size], attribute: Str) -> Bool {
  @gives(category, attribute) or any group in on {
    group < @groups.size and @groups[group].attributes.has(attribute)
  }
}

// Whether some listing in the category can have both attributes.
pub spec fn Tree.brings_together(self, category: Int, a: Str, b: Str) -> Bool {
  opaque
  any on: List<Size> {
    @allows(category, on) and @holds(category, on, a) and @holds(category, on, b)
  }
}

// Whether any listing at all can have both attributes.
pub spec fn Tree.can_appear_together(self, a: Str, b: Str) -> Bool {
  any category in 0..@categories.size { @brings_together(category, a, b) }
}

// No name is declared twice, each that's used is declared, and no category is its own ancestor.
pub spec fn Tree.is_valid(self) -> Bool {
  opaque
  @attributes.all_distinct(it => it.name)
    and @groups.all_distinct(it => it.name)
    and @categories.all_distinct(it => it.name)
    and every group in @groups { @declares_all(group.attributes) }
    and every category in @categories { @declares_parts_of(category) }
    and @has_valid_parents()
}

// Each rename is from one of this tree's attributes to one of the next tree's, and no two of this
// tree's end up with one name.
pub spec fn Tree.can_rename(self, next: Tree, renames: Map<Text, Text>) -> Bool {
  every from, to in renames {
    @attributes.any(it => it.name == from) and next.attributes.any(it => it.name == to)
  }
    and every a in @attributes {
      every b in @attributes {
        a.name == b.name or (renames.get(a.name) else a.name) != (renames.get(b.name) else b.name)
      }
    }
}

pub spec fn Tree.declares_all(self, attributes: [Text]) -> Bool {
  every name in attributes {
    any it in @attributes { it.name == name }
  }
}

pub spec fn Tree.declares_parts_of(self, category: Category) -> Bool {
  @declares_all(category.attributes) and every name in category.groups {
    any it in @groups { it.name == name }
  }
}

pub spec fn Tree.has_valid_parents(self) -> Bool {
  every id, category in @categories { category.parent is none or @parent_of(id) is not none }
    and any order: List<Size> { @is_ordered_by(order) }
}

// Every category is in the order, after its parent.
pub spec fn Tree.is_ordered_by(self, order: [Size]) -> Bool {
  @has_parents_first(order) and every id in 0..@categories.size { order.has(id) }
}

pub spec fn Tree.has_parents_first(self, order: [Size]) -> Bool {
  every at, id in order {
    id < @categories.size
      and if @parent_of(id) is some(parent) {
        any earlier in 0..at { order[earlier] == parent }
      }
  }
}

pub spec fn Tree.parent_of(self, category: Int) -> Int? {
  parent = try (try @categories.get(category)).parent
  @categories.find_where(it => it.name == parent)
}

spec data Generations { count: Int }

// A category counts as being under itself.
spec fn Tree.is_under(self, category: Int, ancestor: Int) -> Bool {
  opaque
  any generations: Generations { @above(category, generations) == ancestor }
}

spec fn Tree.above(self, category: Int, generations: Generations) -> Int? {
  decreases generations.count

  if generations.count <= 0 { return category }
  @above(try @parent_of(category), Generations { count: generations.count - 1 })
}

proof fn is_under_by_parent(tree: Tree, category: Int, ancestor: Int) {
  claim tree.is_under(category, ancestor)
    == (category == ancestor
      or (tree.parent_of(category) is some(parent) and tree.is_under(parent, ancestor)))

  if tree.parent_of(category) is some(parent) {
    prove every it: Generations {
      tree.above(parent, it) == tree.above(category, Generations { count: max(it.count, 0) + 1 })
    }
  }
}

// A category has what it lists itself, and what its parent has.
pub proof fn inherits_from_parent(tree: Tree, category: Int, name: Str) {
  require 0 <= category < tree.categories.size
  claim tree.gives(category, name)
    == (tree.categories[category].attributes.has(name)
      or (tree.parent_of(category) is some(parent) and tree.gives(parent, name)))
  claim tree.offers(category, name)
    == (tree.categories[category].groups.has(name)
      or (tree.parent_of(category) is some(parent) and tree.offers(parent, name)))

  prove every at in 0..tree.categories.size {
    tree.is_under(category, at)
      == (category == at
        or (tree.parent_of(category) is some(parent) and tree.is_under(parent, at)))
  } by {
    is_under_by_parent(tree, category, at)
  }
}
