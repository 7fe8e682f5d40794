// Works out a schema's parts from its tree, and proves that they say what the tree does.
part of schema

// Each declared name has the number of its position, and no other name has one.
spec fn Ids.number(self, tree: Tree, attributes: [KnownAttribute]) -> Bool {
  opaque
  numbers_attributes(@attributes, tree.attributes, attributes)
    and every name, id in @groups { id < tree.groups.size and tree.groups[id].name == name }
    and every id, group in tree.groups { @groups.get(group.name) == id }
    and every name, id in @categories {
      id < tree.categories.size and tree.categories[id].name == name
    }
    and every id, category in tree.categories { @categories.get(category.name) == id }
}

spec fn numbers_attributes(
  ids: Map<Text, Size>,
  declared: [Attribute],
  all: [KnownAttribute],
) -> Bool {
  have_distinct_names(all)
    and every name, id in ids {
      id < all.size and all[id].is_named(name) and all[id].is_among(declared)
    }
    and every it in declared {
      ids.get(it.name) is some(id) and id < all.size and all[id].is_declared_as(it)
    }
}

pub spec fn have_distinct_names(attributes: [KnownAttribute]) -> Bool {
  every i, a in attributes {
    every j, b in attributes {
      if i != j and a.live_name() is some(name) { not b.is_named(name) }
    }
  }
}

spec fn groups_follow(tree: Tree, attributes: [KnownAttribute], groups: [OptionalGroup]) -> Bool {
  opaque
  groups.size == tree.groups.size
    and every id, group in groups { group.follows(tree, attributes, tree.groups[id]) }
}

pub spec fn OptionalGroup.follows(
  self,
  tree: Tree,
  attributes: [KnownAttribute],
  group: Group,
) -> Bool {
  @name == group.name
    and @choice == group.choice
    and are_declared(@attributes, tree, attributes)
    and every id, it in attributes { @attributes.has(id) == it.is_listed_in(group.attributes) }
    and every name in group.attributes {
      any it in attributes { it.is_named(name) }
    }
}

pub spec fn are_declared(ids: BitSet, tree: Tree, attributes: [KnownAttribute]) -> Bool {
  every id: Int {
    if ids.has(id) {
      0 <= id < attributes.size and attributes[id].is_among(tree.attributes)
    }
  }
}

spec fn scopes_follow(
  tree: Tree,
  attributes: [KnownAttribute],
  groups: [OptionalGroup],
  scopes: [Scope],
) -> Bool {
  opaque
  scopes.size == tree.categories.size
    and every category, scope in scopes { scope.follows(tree, attributes, groups, category) }
}

// The scope has just the attributes and groups that the tree gives this category.
pub spec fn Scope.follows(
  self,
  tree: Tree,
  attributes: [KnownAttribute],
  groups: [OptionalGroup],
  category: Int,
) -> Bool {
  opaque
  tree.categories.get(category)?.name == @name
    and are_declared(@core, tree, attributes)
    and every id, it in attributes { @core.has(id) == it.is_in_core_of(tree, category) }
    and every name: Str {
      if tree.gives(category, name) {
        any it in attributes { it.is_named(name) }
      }
    }
    and @adds_up(groups)
    and every id, group in groups { @groups.has(id) == tree.offers(category, group.name) }
}

pub spec fn Scope.adds_up(self, groups: [OptionalGroup]) -> Bool {
  @groups.all_distinct(it => it)
    and every group in @groups { group < groups.size }
    and every id: Int {
      @attributes.has(id)
        == (@core.has(id) or any group in @groups { groups[group].attributes.has(id) })
    }
}

// Maps each name to its position. A position that has no name is skipped.
fn number_names(names: [Str?], describe: fn(Str) -> Name) -> Map<Text, Size> fails TreeError {
  claim succeeds == every i, name in names {
    every j in 0..i { name is none or names[j] != name }
  }

  claim if succeeds {
    every name, id in result { id < names.size and names[id] == name } and every id, it in names {
      if it is some(name) { result.get(name) == id }
    }
  }

  var ids = Map<Text, Size>()
  for id, it in names {
    invariant every name, at in ids { at < id and names[at] == name }
    invariant every at in 0..id {
      if names[at] is some(name) { ids.get(name) == at }
    }

    name = it else continue
    if ids.has(name) { fail :declared_twice(describe(name)) }
    ids[name] = id
  }

  ids
}

// Returns all the attributes, by id, and the ids of those that are declared.
fn declare_attributes(
  earlier: [KnownAttribute],
  declared: [Attribute],
) -> (List<KnownAttribute>, Map<Text, Size>) fails TreeError {
  claim succeeds == (have_distinct_names(earlier) and declared.all_distinct(it => it.name))
  claim if succeeds {
    numbers_attributes(result.1, declared, result.0) and keeps_ids(earlier, result.0, Map())
  }

  earlier_names = earlier.map(it => if it.is_superseded { none } else { some(it.name[..]) })
  earlier_ids = number_names(earlier_names, name => :attribute(name))
  var all = copy earlier, ids = Map<Text, Size>()
  for done, attribute in declared {
    invariant keeps_ids(earlier, all, Map()) and declared[..done].all_distinct(it => it.name)
    invariant every name, _ in ids {
      any it in declared[..done] { it.name == name }
    }

    invariant every id in earlier.size..all.size {
      all[id].live_name() is some(name) and ids.get(name) == id and not earlier_ids.has(name)
    }

    invariant every at in 0..done {
      ids.get(declared[at].name) is some(id)
        and id < all.size
        and all[id].is_declared_as(declared[at])
    }

    if ids.has(attribute.name) { fail :declared_twice(:attribute(attribute.name)) }
    id = earlier_ids.get(attribute.name) else all.size
    known = KnownAttribute { name: attribute.name, kind: attribute.kind }
    if id < all.size { all[id] = known } else { all.push(known) }
    ids[attribute.name] = id
  }

  (all, ids)
}

fn Ids.attribute(self, name: Str) -> Size fails TreeError {
  @attributes.get(name) else fail :undeclared(:attribute(name))
}

fn attribute_set(tree: Tree, attributes: [KnownAttribute], ids: Ids, names: [Text]) -> BitSet
    fails TreeError {
  proved require ids.number(tree, attributes)
  claim succeeds == tree.declares_all(names)
  claim if succeeds {
    are_declared(result, tree, attributes)
      and every id, it in attributes { result.has(id) == it.is_listed_in(names) }
      and every name in names {
        any it in attributes { it.is_named(name) }
      }
  }

  BitSet.of(names.map(name => ids.attribute(name)))
}

fn resolve_groups(tree: Tree, attributes: [KnownAttribute], ids: Ids) -> List<OptionalGroup>
    fails TreeError {
  proved require ids.number(tree, attributes)
  claim succeeds == every group in tree.groups { tree.declares_all(group.attributes) }
  claim if succeeds {
    result.size == tree.groups.size and groups_follow(tree, attributes, result)
  }

  tree.groups.map(group => OptionalGroup {
    name: group.name,
    attributes: attribute_set(tree, attributes, ids, group.attributes),
    choice: group.choice,
  })
}

fn resolve_scopes(
  tree: Tree,
  attributes: [KnownAttribute],
  groups: [OptionalGroup],
  ids: Ids,
) -> List<Scope> fails TreeError {
  proved require ids.number(tree, attributes) and groups_follow(tree, attributes, groups)
  claim succeeds
    == (tree.has_valid_parents()
      and every category in tree.categories { tree.declares_parts_of(category) })
  claim if succeeds {
    result.size == tree.categories.size and scopes_follow(tree, attributes, groups, result)
  }

  var scopes = tree.categories.map(category => Scope { name: category.name })
  order = parents_first(tree, attributes, ids)
  for done, category in order {
    invariant every at in 0..done { tree.declares_parts_of(tree.categories[order[at]]) }
    invariant every at in 0..done {
      scopes[order[at]].follows(tree, attributes, groups, order[at])
    }

    inherited = match parent_of(tree, attributes, ids, category) {
      some(parent) => copy scopes[parent]
      none => Scope { name: "" }
    }

    scopes[category] = scope_of(tree, attributes, groups, ids, category, inherited)
  }

  scopes
}

fn parent_of(tree: Tree, attributes: [KnownAttribute], ids: Ids, category: Size) -> Size?
    fails TreeError {
  proved require ids.number(tree, attributes)
  claim succeeds
    == (tree.categories[category].parent is none or tree.parent_of(category) is not none)
  claim if succeeds { result == tree.parent_of(category) }
  claim if succeeds and result is some(parent) { parent < tree.categories.size }

  parent = try tree.categories[category].parent
  ids.categories.get(parent) else fail :undeclared(:category(parent))
}

// Orders the categories so that each comes after its parent.
fn parents_first(tree: Tree, attributes: [KnownAttribute], ids: Ids) -> List<Size> fails TreeError {
  proved require ids.number(tree, attributes)
  claim succeeds == tree.has_valid_parents()
  claim if succeeds { tree.is_ordered_by(result) }

  var ordered = List<Size>(), places: List<Size?> = List.filled(tree.categories.size, none)
  for start in 0..tree.categories.size {
    invariant every id in 0..start { places[id] is not none }
    invariant every id in ordered {
      tree.categories[id].parent is none or tree.parent_of(id) is not none
    }

    // The ancestors that have no place yet, from the nearest up.
    var path = List<Size>(), seen = Set<Size>(), next: Size? = start
    while next is some(id) and places[id] is none {
      invariant every it in path {
        it < places.size and (tree.categories[it].parent is none or tree.parent_of(it) is not none)
      }

      invariant every order: List<Size> {
        if tree.is_ordered_by(order) and next is some(it) {
          every below in seen { rank(order, it) < rank(order, below) }
        }
      }

      invariant if path.is_empty() { next == start } else { path[0] == start }
      invariant every at, it in path {
        tree.parent_of(it) == if at + 1 < path.size { some(path[at + 1]) } else { next }
      }

      if not seen.add(id) { fail :own_ancestor(tree.categories[id].name) }
      path.push(id)
      proof ranks_below_parent(tree, id)
      next = parent_of(tree, attributes, ids, id)
    }

    for step, id in reverse path {
      invariant tree.has_parents_first(ordered) and places.size == tree.categories.size
      invariant every it, place in places {
        if place is some(at) { ordered.get(at) == it }
      }

      invariant if next is some(it) { places[it] is not none }
      invariant every at in step..path.size { places[path[at]] is not none }

      places[id] = ordered.size
      ordered.push(id)
    }
  }

  ordered
}

// Where the category first comes in the order.
spec fn rank(order: [Size], category: Size) -> Int { order.find(category) else order.size }

proof fn ranks_below_parent(tree: Tree, category: Size) {
  require category < tree.categories.size
  claim every order: List<Size> {
    if tree.is_ordered_by(order) and tree.parent_of(category) is some(parent) {
      rank(order, parent) < rank(order, category)
    }
  }
}

// `scope` is what the category inherits.
fn scope_of(
  tree: Tree,
  attributes: [KnownAttribute],
  groups: [OptionalGroup],
  ids: Ids,
  category: Size,
  take scope: Scope,
) -> Scope fails TreeError {
  proved require ids.number(tree, attributes) and groups_follow(tree, attributes, groups)
  proved require match tree.parent_of(category) {
    some(parent) => scope.follows(tree, attributes, groups, parent)
    none => scope.groups == []
      and every id: Int { not scope.core.has(id) and not scope.attributes.has(id) }
  }

  claim succeeds == tree.declares_parts_of(tree.categories[category])
  claim if succeeds { result.follows(tree, attributes, groups, category) }

  declared = tree.categories[category]
  scope.name = declared.name
  scope.core.add_all(attribute_set(tree, attributes, ids, declared.attributes))
  scope.attributes.add_all(scope.core)
  for done, name in declared.groups {
    invariant scope.adds_up(groups)
    invariant every id, group in groups {
      scope.groups.has(id)
        == ((old scope).groups.has(id) or declared.groups[..done].has(group.name))
    }

    group = ids.groups.get(name) else fail :undeclared(:group(name))
    scope.groups.push_unique(group)
    scope.attributes.add_all(groups[group].attributes)
  }

  prove every name: Str {
    tree.gives(category, name)
        == (declared.attributes.has(name)
          or (tree.parent_of(category) is some(parent) and tree.gives(parent, name)))
      and tree.offers(category, name)
        == (declared.groups.has(name)
          or (tree.parent_of(category) is some(parent) and tree.offers(parent, name)))
  } by {
    inherits_from_parent(tree, category, name)
  }

  scope
}
