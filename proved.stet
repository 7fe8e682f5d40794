// The rules as a caller meets them. They speak only of the tree, the public calls and what `get`
// returns, so they hold whatever the claims in src/ mean by a value or a bit.
import ./sharedslots { AttributeId, History, Layout, Sizing, Tree, Value }
import ./src/layout {
  gains_no_rival, gives_each_name_one_id, groups_are_as_tree_says, reads_as_tree_says, replay_alike,
  unrivaled_are_apart,
}

// Attributes that can appear together never share a byte.
pub proof fn never_share_a_byte(layout: Layout, first: Size, second: Size) {
  spec tree = layout.tree()

  require first < tree.attributes.size, second < tree.attributes.size

  spec a = tree.attributes[first]
  spec b = tree.attributes[second]

  require a.name != b.name, tree.can_appear_together(a.name, b.name)

  claim layout.offset_of(layout.attribute(a.name)) is some(a_start)
    and layout.offset_of(layout.attribute(b.name)) is some(b_start)
    and (a_start + a.kind.width() <= b_start or b_start + b.kind.width() <= a_start)

  reads_as_tree_says(layout)
}

// Whatever a record's bytes, two attributes that share a byte never both give a value.
pub proof fn never_both_give_a_value(layout: Layout, record: [u8], first: Size, second: Size) {
  spec tree = layout.tree()

  require first < tree.attributes.size, second < tree.attributes.size

  spec a = tree.attributes[first]
  spec b = tree.attributes[second]

  require a.name != b.name

  claim if layout.get(record, layout.attribute(a.name)) returns some(_)
      and layout.get(record, layout.attribute(b.name)) returns some(_) {
    layout.offset_of(layout.attribute(a.name)) is some(a_start)
      and layout.offset_of(layout.attribute(b.name)) is some(b_start)
      and (a_start + a.kind.width() <= b_start or b_start + b.kind.width() <= a_start)
  }

  unrivaled_are_apart(layout, record, layout.attribute(a.name), layout.attribute(b.name))
}

// An attribute outside its categories is absent, whatever follows the tag.
pub proof fn outside_is_absent(layout: Layout, record: [u8], attribute: AttributeId) {
  require layout.category_of(record) returns some(_)
  claim if not category_has(layout, record, attribute) { layout.get(record, attribute) is none }

  reads_as_tree_says(layout)
}

// Setting one attribute never changes another.
pub fn setting_changes_one(
  layout: Layout,
  record: [u8],
  attribute: AttributeId,
  value: Value,
  other: AttributeId,
) -> ProofOnly<Bool> {
  claim if succeeds and layout.is_listing(record) and layout.knows(other) { result }

  var changed = copy record
  layout.set(edit changed, attribute, value)
  (before, after) = (layout.get(record, other), layout.get(changed, other))
  proof_only(
    layout.is_listing(changed)
      and identical(after, if other == attribute { some(value) } else { before })
  )
}

// Changing a listing's category keeps the common attributes and clears the rest.
pub fn changing_category_keeps_common(
  layout: Layout,
  record: [u8],
  category: Str,
  groups: [Str],
  attribute: AttributeId,
) -> ProofOnly<Bool> {
  claim if succeeds and layout.is_listing(record) and layout.knows(attribute) { result }

  var changed = copy record
  layout.change_category(edit changed, category, groups)
  proof reads_as_tree_says(layout)
  (before, after) = (layout.get(record, attribute), layout.get(changed, attribute))
  proof_only(
    layout.is_listing(changed)
      and layout.category_of(changed) == category
      and identical(after, if category_has(layout, changed, attribute) { before } else { none })
  )
}

// Whatever a record's bytes, a value that can't be read is absent after a change of category.
pub fn changing_category_revives_nothing(
  layout: Layout,
  record: [u8],
  category: Str,
  groups: [Str],
  attribute: AttributeId,
) -> ProofOnly<Bool> {
  claim if succeeds { result }

  var changed = copy record
  layout.change_category(edit changed, category, groups)
  after = layout.get(changed, attribute)
  _ = layout.get(record, attribute) catch _ { return proof_only(after is none) }
  proof_only(true)
}

// When the tree changes, a listing keeps every value that its category still has, and gains none.
pub proof fn converting_keeps_values(
  layout: Layout,
  tree: Tree,
  sizing: Sizing?,
  merges: Map<Text, Text>,
  renames: Map<Text, Text>,
  record: [u8],
  attribute: AttributeId,
) {
  require layout.is_listing(record)
  claim if layout.evolve(tree, sizing, merges, renames) returns migration
      and migration.convert(record) returns converted {
    migration.layout.is_listing(converted)
      and layout.category_of(record) is some(name)
      and migration.layout.category_of(converted) == (merges.get(name) else name)
      and if layout.knows(attribute) {
        migration.layout.knows(attribute)
          and migration.layout.name(attribute) == new_name(layout, attribute, renames)
          and migration.layout.is_superseded(attribute)
            == (layout.is_superseded(attribute) or loses_its_name(layout, attribute, renames))
      }
      and if migration.layout.knows(attribute) {
        identical(
          migration.layout.get(converted, attribute),
          if layout.knows(attribute) and category_has(migration.layout, converted, attribute) {
            layout.get(record, attribute)
          } else {
            none
          },
        )
      }
  }

  if layout.evolve(tree, sizing, merges, renames) returns migration {
    reads_as_tree_says(migration.layout)
  }
}

// A listing never swaps a group for its rival, unless the caller names that.
pub fn changing_category_swaps_no_group(
  layout: Layout,
  record: [u8],
  category: Str,
  groups: [Str],
  had: Size,
  rival: Size,
) -> ProofOnly<Bool> {
  spec tree = layout.tree()
  proved require tree.are_rivals(had, rival)
  claim if succeeds and layout.is_listing(record) { result }

  var changed = copy record
  layout.change_category(edit changed, category, groups)
  (before, after) = (layout.groups_of(record), layout.groups_of(changed))
  proof groups_are_as_tree_says(layout)
  proof_only(
    if before.has(tree.groups[had].name) and after.has(tree.groups[rival].name) {
      groups.has(tree.groups[rival].name)
    } else {
      true
    }
  )
}

// Nor does a conversion turn on what the old tree calls a rival of one of the listing's groups.
pub proof fn converting_swaps_no_group(
  layout: Layout,
  tree: Tree,
  sizing: Sizing?,
  merges: Map<Text, Text>,
  renames: Map<Text, Text>,
  record: [u8],
  had: Size,
  rival: Size,
) {
  spec groups = layout.tree().groups

  require layout.is_listing(record), layout.tree().are_rivals(had, rival)

  claim if layout.evolve(tree, sizing, merges, renames) returns migration
      and migration.convert(record) returns converted
      and layout.groups_of(record).has(groups[had].name) {
    not migration.layout.groups_of(converted).has(groups[rival].name)
  }

  if layout.evolve(tree, sizing, merges, renames) returns migration
      and migration.convert(record) returns converted {
    gains_no_rival(migration, record, converted, had, rival)
  }
}

// An attribute that's in both trees keeps its id, whether it's renamed or not. So by the rule
// above, a rename costs neither it nor any other attribute a value.
pub proof fn renaming_keeps_ids(
  layout: Layout,
  tree: Tree,
  sizing: Sizing?,
  merges: Map<Text, Text>,
  renames: Map<Text, Text>,
  name: Str,
) {
  claim if layout.evolve(tree, sizing, merges, renames) returns migration
      and layout.attribute(name) returns before
      and migration.layout.attribute(renames.get(name) else name) returns after {
    after == before
  }

  if layout.evolve(tree, sizing, merges, renames) returns migration {
    gives_each_name_one_id(migration.layout)
  }
}

// A listing ends up the same whether it's converted at a change or brought up to date afterwards.
pub fn updating_later_is_the_same(
  history: History,
  tree: Tree,
  sizing: Sizing?,
  merges: Map<Text, Text>,
  renames: Map<Text, Text>,
  record: [u8],
) -> ProofOnly<Bool> {
  claim if succeeds { result }

  var later = copy history
  migration = later.change(tree, sizing, merges, renames)
  version = history.version_of(record)
  proof replay_alike(history, later, record, version, history.current_version())
  at_the_change = migration.convert(history.update(record))
  afterwards = later.update(record) catch _ { return proof_only(false) }
  proof_only(afterwards == at_the_change)
}

// Forgetting refuses the listings that only forgotten versions accept, and spares the others.
pub fn forgetting_spares_the_rest(history: History, oldest: Int, record: [u8]) -> ProofOnly<Bool> {
  claim if succeeds { result }

  var shorter = copy history
  shorter.forget_before(oldest)
  version = history.version_of(record)
  before = history.update(record)
  proof if version >= oldest {
    replay_alike(history, shorter, record, version, history.current_version())
  }

  after = shorter.update(record) catch _ { return proof_only(version < oldest) }
  proof_only(version >= oldest and after == before)
}

// Repeating a call that brought a store up to date changes no listing.
pub fn updating_again_changes_nothing(history: History, stored: [u8], size: Size) -> Bool {
  claim if succeeds { result }

  var once = copy stored
  _ = history.update_all(edit once, size)
  var twice = copy once
  _ = history.update_all(edit twice, size) catch _ { 0 }
  twice == once or once.all(byte => byte == 0)
}

// Whether the tree gives the attribute to the category that the record says it's in.
spec fn category_has(layout: Layout, record: [u8], attribute: AttributeId) -> Bool {
  not layout.is_superseded(attribute)
    and layout.category_of(record) returns some(name)
    and any category, it in layout.tree().categories {
      it.name == name and layout.tree().has(category, layout.name(attribute))
    }
}

spec fn new_name(layout: Layout, attribute: AttributeId, renames: Map<Text, Text>) -> Str {
  name = layout.name(attribute)
  if not layout.is_superseded(attribute) and renames.get(name) is some(it) { it } else { name }
}

// Whether a rename gives the attribute's name to another. By `renaming_keeps_ids`, that only
// happens to one that has been removed.
spec fn loses_its_name(layout: Layout, attribute: AttributeId, renames: Map<Text, Text>) -> Bool {
  name = layout.name(attribute)
  not renames.has(name) and any _, to in renames { to == name }
}
