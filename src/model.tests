// A slow and plain reading of a tree, which works on names and calls none of the package's code.
import ./tree { Category, Group, Tree }

fn lineage(tree: Tree, name: Str) -> List<Category> {
  category = tree.categories.first_where(it => it.name == name) else panic("no such category")
  parent = category.parent else return [category]
  lineage(tree, parent) + [category]
}

fn group_named(tree: Tree, name: Str) -> Group {
  tree.groups.first_where(group => group.name == name) else panic("no such group")
}

pub fn offered_groups(tree: Tree, category: Str) -> Set<Text> {
  Set.of(lineage(tree, category).flat_map(ancestor => copy ancestor.groups))
}

pub fn has_rivals(tree: Tree, groups: Set<Text>) -> Bool {
  choices = groups.filter_map(name => group_named(tree, name).choice)
  Set.of(choices).size < choices.size
}

// The attributes of a listing that has these groups on.
pub fn attributes_with(tree: Tree, category: Str, groups: Set<Text>) -> Set<Text> {
  var names = Set<Text>()
  for ancestor in lineage(tree, category) { names.extend(ancestor.attributes) }
  for group in groups { names.extend(group_named(tree, group).attributes) }
  names
}

// The attributes that can be read from a record that has these groups on, even if some are rivals.
pub fn readable_with(tree: Tree, category: Str, groups: Set<Text>) -> Set<Text> {
  unrivaled = groups.filter(it => not groups.any(other => has_rivals(tree, Set.of([it, other]))))
  attributes_with(tree, category, unrivaled)
}

// Every combination of groups that a listing in the category may have on.
fn allowed_groups(tree: Tree, category: Str) -> List<Set<Text>> {
  var combinations: List<Set<Text>> = [Set()]
  for group in offered_groups(tree, category) {
    combinations += combinations.map(groups => groups.union(Set.of([group])))
  }

  combinations.filter(groups => not has_rivals(tree, groups))
}

// The attributes of a listing, for every category and every allowed combination of its groups.
pub fn possible_listings(tree: Tree) -> List<Set<Text>> {
  tree.categories.flat_map(category => {
    allowed_groups(tree, category.name).map(groups => attributes_with(tree, category.name, groups))
  })
}

// Each value is kept as it prints.
pub data Listing { category: Text, groups: Set<Text> = Set(), values: Map<Text, Text> = Map() }

// The same listing, with its values under their new names.
pub fn Listing.renamed(self, renames: Map<Text, Text>) -> Listing {
  values = Map.of_pairs(@values.map((name, value) => (renames.get(name) else name, value)))
  Listing { ..self, values }
}

// What a listing of `before` becomes in a category of `tree`, or none if it has to be refused.
pub fn Listing.moved(
  self,
  before: Tree,
  tree: Tree,
  category: Str,
  chosen: Set<Text> = Set(),
) -> Listing? {
  offered = offered_groups(tree, category)
  if not offered.has_all(chosen) { return none }
  var kept = copy chosen
  for group in @groups.intersection(offered) {
    if not has_rivals(tree, chosen.union(Set.of([group]))) { kept.add(group) }
  }

  var values = copy @values
  values.retain((name, _) => attributes_with(tree, category, offered).has(name))
  ways = allowed_groups(tree, category).filter(groups => {
    groups.has_all(kept) and attributes_with(tree, category, groups).has_all(Set.of(values.keys()))
  })

  // It's no guess to turn on groups that every way of keeping the values has on.
  least = try ways.first_where(way => ways.all(other => other.has_all(way)))

  // But it takes the caller to turn on what was a rival of one of the listing's groups.
  unasked = before.groups.filter(it => least.has(it.name) and not kept.has(it.name))
  if unasked.any(it => has_rivals(before, @groups.union(Set.of([it.name])))) { return none }
  Listing { category, groups: least, values }
}
