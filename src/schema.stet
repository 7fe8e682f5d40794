// A tree whose names have been resolved to numbers, and whose inheritance has been worked out.
import bitset { BitSet }
import ./tree { Attribute, Category, Name, Tree, TreeError }

pub data OptionalGroup { name: Text, attributes: BitSet, choice: Text? }

// All that a category has, whether it's declared there or inherited.
pub data Scope {
  name: Text,
  // The attributes that every listing has room for, whatever its groups.
  core: BitSet = BitSet.new(),
  groups: List<Size> = [],
  // The core, and the attributes of all the groups.
  attributes: BitSet = BitSet.new(),
}

pub type Schema {
  pub readonly tree: Tree,
  // An attribute's position here is its id. Those of earlier trees stay, so that an id never comes
  // to mean another attribute.
  pub readonly attributes: List<Attribute>,
  pub readonly groups: List<OptionalGroup> = [],
  pub readonly scopes: List<Scope> = [],
  attribute_ids: Map<Text, Size> = Map(),
  group_ids: Map<Text, Size>,
  category_ids: Map<Text, Size>,
}

// `earlier` is the attributes of the schema that this one replaces.
pub fn Schema.new(tree: Tree, earlier: [Attribute] = []) -> Schema fails TreeError {
  var schema = Schema {
    tree,
    attributes: copy earlier,
    group_ids: number_names(tree.groups.map(group => group.name), name => :group(name)),
    category_ids: number_names(tree.categories.map(each => each.name), name => :category(name)),
  }

  schema.declare_attributes(tree.attributes)
  for group in tree.groups {
    attributes = schema.attribute_set(group.attributes)
    schema.groups.push(OptionalGroup { name: group.name, attributes, choice: group.choice })
  }

  schema.scopes = tree.categories.map(category => Scope { name: category.name })
  for id in schema.parents_first() { schema.scopes[id] = schema.scope_of(tree.categories[id]) }
  schema
}

pub fn Schema.attribute_id(self, name: Str) -> Size fails TreeError {
  @attribute_ids.get(name) else fail :undeclared(:attribute(name))
}

pub fn Schema.find_group(self, name: Str) -> Size? { @group_ids.get(name) }

pub fn Schema.group_id(self, name: Str) -> Size fails TreeError {
  @find_group(name) else fail :undeclared(:group(name))
}

pub fn Schema.find_category(self, name: Str) -> Size? { @category_ids.get(name) }

pub fn Schema.category_id(self, name: Str) -> Size fails TreeError {
  @find_category(name) else fail :undeclared(:category(name))
}

pub fn Schema.are_rivals(self, group: Size, other: Size) -> Bool {
  group != other
    and @groups[group].choice is not none
    and @groups[group].choice == @groups[other].choice
}

pub fn Schema.can_join(self, group: Size, groups: [Size]) -> Bool {
  not groups.any(other => @are_rivals(group, other))
}

// The category's groups that have the attribute, and could be turned on beside `groups`.
pub fn Schema.groups_to_hold(self, attribute: Size, scope: Scope, groups: [Size]) -> List<Size> {
  scope.groups.filter(
    group => @groups[group].attributes.has(attribute) and @can_join(group, groups)
  )
}

// The bytes that each attribute needs, which is 0 if it's in no category.
pub fn Schema.widths(self) -> List<Size> {
  var used = BitSet.new()
  for scope in @scopes { used.add_all(scope.attributes) }
  List.filled_by(@attributes.size, id => if used.has(id) {
    @attributes[id].kind.width()
  } else {
    0
  })
}

fn number_names(names: [Text], describe: fn(Str) -> Name) -> Map<Text, Size> fails TreeError {
  var ids = Map<Text, Size>()
  for id, name in names {
    if ids.has(name) { fail :declared_twice(describe(name)) }
    ids[name] = id
  }

  ids
}

fn Schema.declare_attributes(edit self, declared: [Attribute]) fails TreeError {
  earlier_ids = number_names(@attributes.map(each => each.name), name => :attribute(name))
  for attribute in declared {
    if @attribute_ids.has(attribute.name) { fail :declared_twice(:attribute(attribute.name)) }
    id = earlier_ids.get(attribute.name) else @attributes.size
    if id < @attributes.size { @attributes[id] = attribute } else { @attributes.push(attribute) }
    @attribute_ids[attribute.name] = id
  }
}

fn Schema.attribute_set(self, names: [Text]) -> BitSet fails TreeError {
  BitSet.of(names.map(name => @attribute_id(name)))
}

// Orders the categories so that each comes after its parent.
fn Schema.parents_first(self) -> List<Size> fails TreeError {
  var ordered = Set<Size>()
  for start in 0..@tree.categories.size {
    var path = Set<Size>(), id: Size = start
    while not ordered.has(id) {
      category = @tree.categories[id]
      if not path.add(id) { fail :own_ancestor(category.name) }
      parent = category.parent else break
      id = @category_id(parent)
    }

    ordered.extend(path.keys().reversed())
  }

  ordered.keys()
}

// The parent's scope has to have been worked out already.
fn Schema.scope_of(self, category: Category) -> Scope fails TreeError {
  var scope = match category.parent {
    some(parent) => Scope { ..@scopes[@category_id(parent)], name: category.name }
    none => Scope { name: category.name }
  }

  scope.core.add_all(@attribute_set(category.attributes))
  scope.attributes.add_all(scope.core)
  for name in category.groups {
    group = @group_id(name)
    scope.groups.push_unique(group)
    scope.attributes.add_all(@groups[group].attributes)
  }

  scope
}
