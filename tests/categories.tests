import random { Rng }
import sharedslots { Attribute, Category, Group, Layout, Tree }
import ../src/model { Listing }
import ../src/samples { category_in, classifieds, pick, random_tree }
import ./helpers { listing_with, random_listing, random_value, read_listing }

test "a car that becomes a home keeps its price, and not a byte of the rest" {
  layout = Layout.new(classifieds())
  var record =
    listing_with(layout, "cars", ["petrol"], [("price", 900), ("mileage", 7), ("engine_cc", 998)])
  layout.change_category(edit record, "homes")
  expect record == listing_with(layout, "homes", [], [("price", 900)])
  layout.change_category(edit record, "cars")
  expect record == listing_with(layout, "cars", [], [("price", 900)])
}

test "a common value turns on the one group that can hold it" {
  layout = Layout.new(classifieds())
  var record = listing_with(layout, "motorbikes", ["warranty"], [("engine_cc", 600)])
  layout.change_category(edit record, "cars")
  expect record == listing_with(layout, "cars", ["warranty", "petrol"], [("engine_cc", 600)])
}

test "if two groups could hold a common value, the caller has to choose" {
  var tree = classifieds()
  tree.groups.push(Group { name: "diesel", attributes: ["engine_cc"], choice: "power" })
  category_in(edit tree, "cars").groups.push("diesel")
  layout = Layout.new(tree)
  var record = listing_with(layout, "motorbikes", [], [("engine_cc", 600)])
  expect layout.change_category(edit record, "cars") fails :needs_group("engine_cc")
  expect layout.change_category(edit record, "cars", ["electric"]) fails :needs_group("engine_cc")
  layout.change_category(edit record, "cars", ["diesel"])
  expect record == listing_with(layout, "cars", ["diesel"], [("engine_cc", 600)])
}

test "common values turn on the one group that can hold them all, in a change or a conversion" {
  var tree = classifieds()
  hybrid = Group { name: "hybrid", attributes: ["engine_cc", "battery_kwh"], choice: "power" }
  tree.groups.push(hybrid)
  category_in(edit tree, "cars").groups.push("hybrid")
  category_in(edit tree, "motorbikes").attributes.push("battery_kwh")
  layout = Layout.new(tree)
  values: List<(Str, Int)> = [("engine_cc", 600), ("battery_kwh", 2)]
  var record = listing_with(layout, "motorbikes", [], values)
  migration = layout.evolve(tree, merges: Map.of_pairs([("motorbikes", "cars")]))
  expect migration.convert(record) == listing_with(migration.layout, "cars", ["hybrid"], values)
  layout.change_category(edit record, "cars")
  expect record == listing_with(layout, "cars", ["hybrid"], values)
}

test "common values that would need two rival groups are refused" {
  var tree = classifieds()
  category_in(edit tree, "motorbikes").attributes.push("battery_kwh")
  layout = Layout.new(tree)
  var record = listing_with(layout, "motorbikes", [], [("engine_cc", 600), ("battery_kwh", 2)])
  expect layout.change_category(edit record, "cars") fails :rival_groups("petrol", "electric")
}

// Category "plain" has all four attributes in its core, and "grouped" has them only in groups that
// overlap, and are often rivals.
fn crowded_groups(edit rng: Rng) -> Tree {
  attributes = List.filled_by(4, i => "a{i}")
  groups = List.filled_by(rng.between(2, 6), i => "g{i}")
  Tree {
    attributes: attributes.map(name => Attribute { name, kind: :uint8 }),
    groups: groups.map(name => Group {
      name,
      attributes: rng.sample(attributes, rng.between(1, 3)),
      choice: if rng.chance(0.8) { "choice{rng.below(2)}" } else { none },
    }),
    categories: [
      Category { name: "plain", attributes, groups: rng.sample(groups, 1) },
      Category { name: "grouped", groups },
    ],
  }
}

test "a change is refused just when the groups can't hold its values without a guess" (seed: u64) {
  var rng = random.new(seed)
  tree = crowded_groups(edit rng)
  layout = Layout.new(tree)
  migration = layout.evolve(tree, merges: Map.of_pairs([("plain", "grouped")]))
  for _ in 0..20 {
    groups = tree.categories[0].groups.first_items(rng.below(2)).map(name => name[..])
    values = rng.sample(["a0", "a1", "a2", "a3"], rng.between(1, 4)).map(name => (name, 7))
    var record = listing_with(layout, "plain", groups, values)
    if read_listing(layout, record).moved(tree, tree, "grouped") is some(expected) {
      expect read_listing(migration.layout, migration.convert(record)) == expected
      layout.change_category(edit record, "grouped")
      expect read_listing(layout, record) == expected
    } else {
      expect migration.convert(record) fails _
      expect layout.change_category(edit record, "grouped") fails _
    }
  }
}

test "a listing whose groups are withdrawn or altered never gets a rival of one" (seed: u64) {
  var rng = random.new(seed)
  tree = crowded_groups(edit rng)
  var next = if rng.chance(0.5) { copy tree } else { crowded_groups(edit rng) }
  next.categories[1].groups = rng.sample(next.categories[1].groups, rng.between(1, 3))
  layout = Layout.new(tree)
  migration = layout.evolve(next)
  for _ in 0..20 {
    record = random_listing(edit rng, layout)
    listing = read_listing(layout, record)
    if listing.moved(tree, next, listing.category) is some(expected) {
      expect read_listing(migration.layout, migration.convert(record)) == expected
    } else {
      expect migration.convert(record) fails _
    }
  }
}

type Edit = set | clear | set_groups | change_category

// Makes a random edit to both the record and the model's listing. They have to agree on whether
// it's allowed.
fn edit_both(edit rng: Rng, tree: Tree, layout: Layout, edit record: [u8], edit listing: Listing) {
  attribute = pick(edit rng, tree.attributes)
  id = layout.attribute(attribute.name)
  groups = rng.sample(tree.groups, rng.below(3)).map(group => group.name)
  names = groups.map(name => name[..])
  chosen = Set.of(groups)
  before = copy record
  var is_refused = false, is_allowed = true
  match if rng.chance(0.7) { Edit.set } else { pick(edit rng, Edit.all) } {
    :set => {
      value = random_value(edit rng, attribute.kind)
      layout.set(edit record, id, value) catch _ { is_refused = true }
      is_allowed = model.attributes_with(tree, listing.category, listing.groups).has(attribute.name)
      if is_allowed { listing.values[attribute.name] = "{value}" }
    }
    :clear => {
      layout.clear(edit record, id)
      _ = listing.values.swap_remove(attribute.name)
    }
    :set_groups => {
      layout.set_groups(edit record, names) catch _ { is_refused = true }
      is_allowed = model.offered_groups(tree, listing.category).has_all(chosen)
        and not model.has_rivals(tree, chosen)
      if is_allowed {
        kept = model.attributes_with(tree, listing.category, chosen)
        listing.groups = chosen
        listing.values.retain((name, _) => kept.has(name))
      }
    }
    :change_category => {
      category = pick(edit rng, tree.categories).name
      layout.change_category(edit record, category, names) catch _ { is_refused = true }
      moved = listing.moved(tree, tree, category, chosen)
      is_allowed = moved is not none
      if moved is some(changed) { listing = changed }
    }
  }

  expect is_refused != is_allowed
  if is_refused { expect record == before }
}

test "through any series of edits, a record reads like a map of its values" (seed: u64) {
  var rng = random.new(seed)
  tree = random_tree(edit rng)
  layout = Layout.new(tree)
  var listing = Listing { category: pick(edit rng, tree.categories).name }
  var record = layout.new_listing(listing.category)
  for _ in 0..200 {
    edit_both(edit rng, tree, layout, edit record, edit listing)
    expect read_listing(layout, record) == listing
  }
}
