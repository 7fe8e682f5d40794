// Records whose tag is good, and whose other bytes have been damaged.
import random { Rng }
import sharedslots {
  Attribute, Category, Group, History, Layout, ListingError, Tree, Unconvertible,
}
import ../src/model { Listing }
import ../src/samples { category_in, mutate, pick, random_tree }
import ./fuels { car_reading, car_with, fuel_layout, fuel_tree }
import ./helpers {
  flip_attribute, flip_group, listing_with, random_listing, random_value, read_listing,
}

// A petrol car that's marked as having a battery, in the bytes of its engine size.
fn damaged_car(layout: Layout, is_electric_too: Bool) -> List<u8> {
  var car = car_with(layout, "petrol")
  flip_attribute(layout, edit car, "kwh")
  if is_electric_too { flip_group(layout, edit car, "electric") }
  car
}

test "a petrol car's engine size doesn't read as a battery, and its other values still read" {
  layout = fuel_layout()
  is_electric_too = each(false, true)
  car = damaged_car(layout, is_electric_too)
  expect layout.get(car, layout.attribute("kwh")) fails :damaged_value("kwh")
  expect layout.get(car, layout.attribute("price")) == :integer(4500)
  expect layout.get(car, layout.attribute("months")) == :integer(24)
  if is_electric_too {
    expect layout.get(car, layout.attribute("cc")) fails :damaged_value("cc")
  } else {
    expect layout.get(car, layout.attribute("cc")) == :integer(1598)
  }
}

test "a damaged value isn't carried into a category that has its attribute" {
  layout = fuel_layout()
  damaged = damaged_car(layout, each(false, true))
  var car = copy damaged
  expect layout.change_category(edit car, "bikes") fails :damaged_value("kwh")
  expect layout.change_category(edit car, "cars", ["electric"]) fails :damaged_value(_)
  expect car == damaged
}

test "a conversion that would give a damaged value a holder is refused" {
  layout = fuel_layout()
  var tree = fuel_tree(), history = History.new(layout)
  category_in(edit tree, "cars").attributes.push("kwh")
  migration = history.change(tree, :fixed(each(16, 24)))
  car = damaged_car(layout, false)
  expect migration.convert(car) fails :damaged_value("kwh")
  expect history.update(car) fails _

  stored = car_with(layout, "diesel") + car
  var records = copy stored
  expect migration.convert_all(edit records, 16) fails Unconvertible {
    index: 1,
    reason: :damaged_value("kwh"),
  }

  expect records == stored
}

test "a change that drops a damaged value spares the one whose bytes it was in" {
  layout = fuel_layout()
  var car = damaged_car(layout, false), tree = fuel_tree()
  tree.groups[2].attributes = []
  migration = layout.evolve(tree)
  expect migration.convert(car) == car_with(migration.layout, "petrol")
  layout.change_category(edit car, "vans")
  expect car == listing_with(layout, "vans", [], [("price", 4500), ("cc", 1598)])
}

type Reading = absent | damaged | value(Text)

fn reading(layout: Layout, record: [u8], name: Str) -> Reading {
  id = layout.attribute(name) catch _ { return :absent }
  value = layout.get(record, id) catch _ { return :damaged }
  if value is some(it) { :value("{it}") } else { :absent }
}

// Flips a few of the record's flags, and the same in the model's listing.
fn damage(edit rng: Rng, layout: Layout, edit record: [u8], edit listing: Listing) {
  tree = layout.tree()
  offered = model.offered_groups(tree, listing.category)
  for group in rng.sample(offered.keys(), rng.below(3)) {
    flip_group(layout, edit record, group)
    if not listing.groups.add(group) { _ = listing.groups.swap_remove(group) }
  }

  for name in rng.sample(
    model.attributes_with(tree, listing.category, offered).keys(),
    rng.below(3),
  ) {
    flip_attribute(layout, edit record, name)
    if listing.values.swap_remove(name) is none { listing.values[name] = "junk" }
  }
}

// Its flags fill several words, with groups of the same choice in more than one.
fn wide_tree(edit rng: Rng) -> Tree {
  attributes = List.filled_by(rng.between(20, 70), i => "a{i}")
  groups = List.filled_by(rng.between(20, 70), i => "g{i}")
  Tree {
    attributes: attributes.map(name => Attribute { name, kind: :uint8 }),
    groups: groups.map(name => Group {
      name,
      attributes: rng.sample(attributes, 2),
      choice: if rng.chance(0.9) { "choice{rng.below(3)}" } else { none },
    }),
    categories: [Category { name: "all", attributes: rng.sample(attributes, 5), groups }],
  }
}

test "a value fails to read just when neither its category nor an unrivaled group has it" (
  seed: u64,
) {
  var rng = random.new(seed)
  tree = if rng.chance(0.2) { wide_tree(edit rng) } else { random_tree(edit rng) }
  layout = Layout.new(tree, :fixed(160))
  for _ in 0..5 {
    var record = random_listing(edit rng, layout)
    var listing = read_listing(layout, record)
    damage(edit rng, layout, edit record, edit listing)
    readable = model.readable_with(tree, listing.category, listing.groups)
    for it in tree.attributes {
      found = reading(layout, record, it.name)
      match listing.values.get(it.name) {
        none => expect found == :absent
        some(_) if not readable.has(it.name) => expect found == :damaged
        some("junk") => expect found is :value(_) or it.kind is :boolean | :text(_)
        some(value) => expect found == :value(value)
      }
    }
  }
}

fn expect_same_values(before: Layout, record: [u8], after: Layout, changed: [u8]) {
  tree = after.tree()
  category = after.category_of(changed) else panic("the record is blank")
  inside = model.attributes_with(tree, category, model.offered_groups(tree, category))
  for it in tree.attributes {
    expect reading(after, changed, it.name)
      == if inside.has(it.name) { reading(before, record, it.name) } else { :absent }
  }
}

test "no change of category or conversion revives a damaged value, or harms another" (seed: u64) {
  var rng = random.new(seed)
  var tree = random_tree(edit rng)
  layout = Layout.new(tree)
  for _ in 0..rng.between(1, 3) { mutate(edit tree, edit rng) }

  // Another size means that every listing has to be converted.
  migration = layout.evolve(tree, :fixed(max(layout.record_size, Layout.new(tree).record_size) + 1))
  for _ in 0..30 {
    var record = random_listing(edit rng, layout)
    var listing = read_listing(layout, record)
    damage(edit rng, layout, edit record, edit listing)
    var moved = copy record, store = copy record
    layout.change_category(edit moved, pick(edit rng, layout.tree().categories).name) catch _ {}
    expect_same_values(layout, record, layout, moved)
    _ = migration.convert_all(edit store, layout.record_size) catch refusal {
      expect migration.convert(record) fails refusal.reason
      continue
    }

    expect migration.convert(record) == store
    expect_same_values(layout, record, migration.layout, store)
  }
}

test "clearing a damaged value spares the one whose bytes it was in" {
  layout = fuel_layout()
  var car = damaged_car(layout, false)
  if each(false, true) {
    layout.clear(edit car, layout.attribute("kwh"))
  } else {
    layout.set_groups(edit car, ["petrol", "warranty"])
  }

  expect car == car_with(layout, "petrol")
}

test "a damaged car that's made electric doesn't get a battery from its engine's bytes" {
  layout = fuel_layout()
  var car = damaged_car(layout, each(false, true))
  layout.set_groups(edit car, ["electric"])
  expected = listing_with(layout, "cars", ["electric"], [("price", 4500)])
  expect read_listing(layout, car) == read_listing(layout, expected)
}

test "a car whose fuel was damaged gets its engine size back once its groups are set" {
  layout = fuel_layout()
  var car = car_with(layout, "petrol")
  flip_group(layout, edit car, each("petrol", "electric"))
  layout.set_groups(edit car, ["petrol", "warranty"])
  expect car == car_with(layout, "petrol")
}

test "no edit of a damaged record alters another value that can be read" (seed: u64) {
  var rng = random.new(seed)
  tree = if rng.chance(0.1) { wide_tree(edit rng) } else { random_tree(edit rng) }
  layout = Layout.new(tree, :fixed(160))
  for _ in 0..10 {
    var record = random_listing(edit rng, layout)
    var listing = read_listing(layout, record)
    groups = listing.groups.keys()
    damage(edit rng, layout, edit record, edit listing)
    edited = pick(edit rng, tree.attributes)
    id = layout.attribute(edited.name)
    var cleared = copy record, assigned = copy record, regrouped = copy record
    layout.clear(edit cleared, id)
    layout.set(edit assigned, id, random_value(edit rng, edited.kind)) catch _ {}
    layout.set_groups(edit regrouped, groups.map(name => name[..]))
    expect reading(layout, cleared, edited.name) == :absent

    kept = model.attributes_with(tree, listing.category, Set.of(groups))
    for it in tree.attributes {
      before = reading(layout, record, it.name)
      if before is not :value(_) or it.name == edited.name { continue }
      expect reading(layout, cleared, it.name) == before
      expect reading(layout, assigned, it.name) == before
      expect reading(layout, regrouped, it.name) == if kept.has(it.name) { before } else { :absent }
    }
  }
}

test "giving cars a damaged value's attribute only refuses it if they have to be converted" {
  layout = fuel_layout()
  var car = car_with(layout, "petrol"), tree = fuel_tree()
  flip_group(layout, edit car, "warranty")
  reason = ListingError.damaged_value("months")
  expect layout.get(car, layout.attribute("months")) fails reason
  expect "{reason}" == "the value of 'months' is damaged"
  category_in(edit tree, "cars").attributes.push("months")
  expect layout.evolve(tree, :fixed(24)).convert(car) fails reason

  migration = layout.evolve(tree)
  expect migration.moves == [] and migration.affected_categories() == []
  expect read_listing(migration.layout, car) == car_reading(["petrol"])
}

test "an attribute outside its categories is absent, in a new layout or an evolved one" (
  seed: u64,
) {
  var rng = random.new(seed)
  var tree = random_tree(edit rng)
  var layout = Layout.new(tree)
  ids = Map.of(tree.attributes, it => (it.name, layout.attribute(it.name)))
  for _ in 0..4 {
    for category in tree.categories {
      size = layout.record_size - 3
      junk = if rng.chance(0.5) { rng.bytes(size) } else { List.filled(size, u8(0xff)) }
      record = layout.new_listing(category.name)[..3] + junk
      inside = model.attributes_with(tree, category.name, model.offered_groups(tree, category.name))
      for name, id in ids {
        if not inside.has(name) { expect layout.get(record, id) is none }
      }
    }

    mutate(edit tree, edit rng)
    layout = layout.evolve(tree).layout
  }
}

test "a call may refuse a damaged record, but none panics" (seed: u64) {
  var rng = random.new(seed)
  tree = random_tree(edit rng)
  layout = Layout.new(tree)
  var changed = copy tree
  mutate(edit changed, edit rng)
  migration = layout.evolve(changed)
  for category in tree.categories {
    var record = layout.new_listing(category.name)[..3] + rng.bytes(layout.record_size - 3)
    for it in tree.attributes {
      _ = layout.get(record, layout.attribute(it.name)) catch _ {}
    }

    var records = record + record
    _ = migration.convert_all(edit records, layout.record_size) catch _ {}
    layout.change_category(edit record, "c0") catch _ {}
    layout.set_groups(edit record, [])
  }
}
