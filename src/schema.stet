// A tree whose names have been resolved to numbers, and whose inheritance has been worked out.
part resolving

import bitset { BitSet }
import json { Json }
import ./tree { Attribute, Group, Name, Tree, TreeError, inherits_from_parent }
import ./values { Kind }

// An attribute of this tree or an earlier one. One that's been removed comes back if its name is
// declared again, unless it's superseded, which means that a rename has given its name to another.
pub data KnownAttribute { name: Text, kind: Kind, is_superseded: Bool = false }

pub KnownAttribute is Json { omits_defaults = true }

// The name by which a tree means this attribute, if any.
pub spec fn KnownAttribute.live_name(self) -> Str? {
  if @is_superseded { none } else { @name }
}

pub spec fn KnownAttribute.is_named(self, name: Str) -> Bool { @live_name() == name }

pub spec fn KnownAttribute.is_listed_in(self, names: [Text]) -> Bool {
  @live_name() is some(name) and names.has(name)
}

pub spec fn KnownAttribute.is_in_core_of(self, tree: Tree, category: Int) -> Bool {
  @live_name() is some(name) and tree.gives(category, name)
}

pub spec fn KnownAttribute.is_in_scope_of(self, tree: Tree, category: Int) -> Bool {
  @live_name() is some(name) and tree.has(category, name)
}

pub spec fn KnownAttribute.is_declared_as(self, attribute: Attribute) -> Bool {
  @is_named(attribute.name) and @kind == attribute.kind
}

pub spec fn KnownAttribute.is_among(self, declared: [Attribute]) -> Bool {
  any it in declared { @is_declared_as(it) }
}

pub data OptionalGroup { name: Text, attributes: BitSet, choice: Text? }

// All that a category has, whether it's declared there or inherited.
pub data Scope {
  name: Text,
  // The attributes that every listing can have, whatever its groups.
  core: BitSet = BitSet.new(),
  groups: List<Size> = [],
  // The core, and the attributes of all the groups.
  attributes: BitSet = BitSet.new(),
}

pub type Schema {
  pub readonly tree: Tree,
  // An attribute's position here is its id. Those of earlier trees stay, so that an id never comes
  // to mean another attribute.
  pub readonly attributes: List<KnownAttribute>,
  pub readonly groups: List<OptionalGroup>,
  pub readonly scopes: List<Scope>,
  ids: Ids,
}
  claim @groups.size == @tree.groups.size and @scopes.size == @tree.categories.size
  claim @ids.number(@tree, @attributes)
  claim groups_follow(@tree, @attributes, @groups)
  claim scopes_follow(@tree, @attributes, @groups, @scopes)

// The number of each name that the tree declares.
data Ids { attributes: Map<Text, Size>, groups: Map<Text, Size>, categories: Map<Text, Size> }

// `earlier` is the attributes of the schema that this one replaces.
pub fn Schema.new(tree: Tree, earlier: [KnownAttribute] = []) -> Schema fails TreeError {
  claim succeeds == (tree.is_valid() and have_distinct_names(earlier))
  claim if succeeds {
    result.tree == tree and keeps_ids(earlier, result.attributes, Map())
  }

  group_ids = number_names(tree.groups.map(it => some(it.name[..])), name => :group(name))
  category_ids = number_names(tree.categories.map(it => some(it.name[..])), name => :category(name))
  (attributes, attribute_ids) = declare_attributes(earlier, tree.attributes)
  ids = Ids { attributes: attribute_ids, groups: group_ids, categories: category_ids }
  groups = resolve_groups(tree, attributes, ids)
  Schema { tree, attributes, groups, scopes: resolve_scopes(tree, attributes, groups, ids), ids }
}

// The schema that replaces this one. A renamed attribute keeps its id.
pub fn Schema.following(self, tree: Tree, renames: Map<Text, Text>) -> Schema fails TreeError {
  claim succeeds == (tree.is_valid() and @tree.can_rename(tree, renames))
  claim if succeeds {
    result.tree == tree and keeps_ids(@attributes, result.attributes, renames)
  }

  @refuse_bad_renames(tree, renames)
  new_names = Set.of(renames.values())
  Schema.new(tree, @attributes.map(it => {
    if not it.is_superseded and renames.get(it.name) is some(name) {
      KnownAttribute { ..it, name }
    } else {
      KnownAttribute { ..it, is_superseded: it.is_superseded or new_names.has(it.name) }
    }
  }))
}

fn Schema.refuse_bad_renames(self, tree: Tree, renames: Map<Text, Text>) fails TreeError {
  claim succeeds == @tree.can_rename(tree, renames)

  declared = Set.of(tree.attributes.map(it => it.name))
  for from, to in renames {
    invariant every old_name, name in renames {
      _rest.has(old_name) or (@ids.attributes.has(old_name) and declared.has(name))
    }

    if not @ids.attributes.has(from) { fail :undeclared(:attribute(from)) }
    if not declared.has(to) { fail :undeclared(:attribute(to)) }
  }

  // If two attributes came to have one name, one of them would lose its values.
  var taken = Set<Text>()
  for _, to in renames {
    invariant every name in taken {
      any from, it in renames { it == name and not _rest.has(from) }
    }

    invariant every from, name in renames {
      _rest.has(from) or (taken.has(name) and (renames.has(name) or not @ids.attributes.has(name)))
    }

    invariant every a, first in renames {
      every b, second in renames { a == b or first != second or _rest.has(a) or _rest.has(b) }
    }

    stays = @ids.attributes.has(to) and not renames.has(to)
    if stays or not taken.add(to) { fail :name_taken(to) }
  }
}

pub fn Schema.attribute_id(self, name: Str) -> Size fails TreeError {
  claim succeeds == any it in @tree.attributes { it.name == name }
  claim if succeeds {
    result < @attributes.size
      and @attributes[result].is_named(name)
      and @attributes[result].is_among(@tree.attributes)
  }

  @ids.attribute(name)
}

pub fn Schema.find_group(self, name: Str) -> Size? {
  claim if result is some(id) { id < @groups.size }
  claim every id, group in @groups { (result == id) == (group.name == name) }

  @ids.groups.get(name)
}

pub fn Schema.group_id(self, name: Str) -> Size fails TreeError {
  @find_group(name) else fail :undeclared(:group(name))
}

pub fn Schema.find_category(self, name: Str) -> Size? {
  claim if result is some(id) { id < @scopes.size }
  claim every id, scope in @scopes { (result == id) == (scope.name == name) }

  @ids.categories.get(name)
}

pub fn Schema.category_id(self, name: Str) -> Size fails TreeError {
  @find_category(name) else fail :undeclared(:category(name))
}

pub spec fn Schema.group_has(self, group: Int, attribute: Int) -> Bool {
  0 <= group < @groups.size and @groups[group].attributes.has(attribute)
}

pub spec fn Schema.rivals(self, group: Int, other: Int) -> Bool {
  group != other
    and 0 <= group < @groups.size
    and 0 <= other < @groups.size
    and @groups[group].choice is not none
    and @groups[group].choice == @groups[other].choice
}

pub fn Schema.are_rivals(self, group: Size, other: Size) -> Bool {
  claim result == @rivals(group, other)

  group != other
    and @groups[group].choice is not none
    and @groups[group].choice == @groups[other].choice
}

pub fn Schema.can_join(self, group: Size, groups: [Size]) -> Bool {
  not groups.any(other => @are_rivals(group, other))
}

// The category's groups that have the attribute, and could be turned on beside `groups`.
pub fn Schema.groups_to_hold(self, attribute: Size, scope: Scope, groups: [Size]) -> List<Size> {
  scope.groups.filter(
    group => @groups[group].attributes.has(attribute) and @can_join(group, groups)
  )
}

// The bytes that each attribute needs, which is 0 if it's in no category.
pub fn Schema.widths(self) -> List<Size> {
  claim @has_widths(result)

  var used = BitSet.new()
  for scope in @scopes { used.add_all(scope.attributes) }

  List.filled_by(@attributes.size, id => if used.has(id) {
    @attributes[id].kind.width()
  } else {
    0
  })
}

pub spec fn Schema.has_widths(self, widths: [Size]) -> Bool {
  widths.size == @attributes.size and every id, it in @attributes {
    widths[id] == if @is_used(id) { it.kind.width() } else { 0 }
  }
}

pub spec fn Schema.is_used(self, attribute: Int) -> Bool {
  any scope in @scopes { scope.attributes.has(attribute) }
}

// Each earlier id still stands for the same name, or for the one that it's renamed to. It's only
// superseded when another is renamed to its name.
pub spec fn keeps_ids(
  earlier: [KnownAttribute],
  attributes: [KnownAttribute],
  renames: Map<Text, Text>,
) -> Bool {
  earlier.size <= attributes.size and every id, it in earlier {
    if it.live_name() is some(old_name) and renames.get(old_name) is some(name) {
      attributes[id].is_named(name)
    } else {
      attributes[id].name == it.name
        and attributes[id].is_superseded
          == (it.is_superseded or any _, to in renames { to == it.name })
    }
  }
}

// A scope has just the attributes and groups that the tree gives its category.
pub proof fn scope_follows_tree(schema: Schema, category: Size) {
  require category < schema.scopes.size

  spec (tree, scope) = (schema.tree, schema.scopes[category])
  claim scope.name == tree.categories[category].name
  claim every id, it in schema.attributes { scope.core.has(id) == it.is_in_core_of(tree, category) }

  claim every id, it in schema.groups { scope.groups.has(id) == tree.offers(category, it.name) }
  claim every id, it in schema.attributes {
    scope.attributes.has(id) == it.is_in_scope_of(tree, category)
  }

  claim every name: Str {
    if tree.has(category, name) {
      any it in schema.attributes { it.is_named(name) }
    }
  }

  claim scope.adds_up(schema.groups) and are_declared(scope.attributes, tree, schema.attributes)
}

// An attribute that's in some category has the same kind in any schema of the same tree.
pub proof fn is_used_in_both(schema: Schema, other: Schema, id: Size) {
  require schema.tree == other.tree, id < schema.attributes.size, schema.is_used(id)
  claim other.attribute_id(schema.attributes[id].name) returns other_id
    and other.is_used(other_id)
    and other.attributes[other_id] == schema.attributes[id]

  if schema.scopes.find_where(scope => scope.attributes.has(id)) is some(category) {
    scope_follows_tree(schema, category)
    scope_follows_tree(other, category)
  }
}
