import random
import sharedslots { Attribute, Group, Layout, Migration, Unconvertible }
import ../bench/catalog
import ../src/model { Listing }
import ../src/samples { category_in, classifieds, mutate, pick, random_tree }
import ./fuels { car_with, fuel_layout, fuel_tree }
import ./helpers { listing_with, random_listing, random_sizing, read_listing, zeros }

test "a listing that missed its conversion is refused, and none is converted twice" {
  var tree = classifieds()
  layout = Layout.new(tree)
  car = listing_with(layout, "cars", [], [("doors", 5)])
  home = listing_with(layout, "homes", [], [("price", 9), ("bedrooms", 3)])
  category_in(edit tree, "homes").attributes = ["postcode"]
  migration = layout.evolve(tree)
  expect migration.layout.get(home, layout.attribute("price")) fails :unknown_tag

  var records = car + home
  expect migration.convert_all(edit records, layout.record_size) == 1
  expect migration.convert_all(edit records, layout.record_size) == 0
  expect records == car + listing_with(migration.layout, "homes", [], [("price", 9)])
}

test "an attribute can change its kind, unless a value wouldn't fit" {
  var tree = classifieds()
  layout = Layout.new(tree)
  cheap = listing_with(layout, "all", [], [("price", 255)])
  dear = listing_with(layout, "all", [], [("price", 256)])
  tree.attributes[0] = Attribute { name: "price", kind: :uint8 }
  migration = layout.evolve(tree)
  expect migration.convert(cheap) == listing_with(migration.layout, "all", [], [("price", 255)])

  var records = cheap + dear
  expect migration.convert_all(edit records, layout.record_size) fails Unconvertible {
    index: 1,
    reason: :cannot_hold("price"),
  }

  expect records == cheap + dear
}

test "a value that moves leaves no copy behind" {
  var tree = classifieds()
  layout = Layout.new(tree)
  values: List<(Str, Int)> = [
    ("price", 0x01020304),
    ("mileage", 0x05060708),
    ("battery_kwh", 0x090a),
    ("doors", 5),
  ]
  car = listing_with(layout, "cars", ["electric"], values)
  category_in(edit tree, "all").attributes.extend(["postcode", "engine_cc"])
  migration = layout.evolve(tree)
  expect migration.moves.any(move => move.attribute == "battery_kwh")
  expect migration.convert(car) == listing_with(migration.layout, "cars", ["electric"], values)
}

test "the listings of a removed category need somewhere to go" {
  var tree = classifieds()
  layout = Layout.new(tree)
  bike = listing_with(layout, "motorbikes", [], [("mileage", 7), ("engine_cc", 600)])
  tree.categories.retain(category => category.name != "motorbikes")
  expect layout.evolve(tree).convert(bike) fails :category_removed("motorbikes")
  migration = layout.evolve(tree, merges: Map.of_pairs([("motorbikes", "vehicles")]))
  expect migration.convert(bike) == listing_with(migration.layout, "vehicles", [], [("mileage", 7)])
}

test "an attribute moves into rival groups in two steps, since a conversion can't guess" {
  var tree = classifieds()
  layout = Layout.new(tree)
  bike = listing_with(layout, "motorbikes", [], [("engine_cc", 600)])
  tree.groups.push(Group { name: "diesel", attributes: ["engine_cc"], choice: "power" })
  category_in(edit tree, "motorbikes").groups = ["petrol", "diesel"]
  offered = layout.evolve(tree)
  category_in(edit tree, "motorbikes").attributes = []
  expect layout.evolve(tree).convert(bike) fails :needs_group("engine_cc")

  var record = offered.convert(bike)
  offered.layout.set_groups(edit record, ["diesel"])
  moved = offered.layout.evolve(tree)
  expect moved.convert(record)
    == listing_with(moved.layout, "motorbikes", ["diesel"], [("engine_cc", 600)])
}

test "blank records stay blank at a new size, and a partial record is refused" {
  layout = Layout.new(classifieds(), :fixed(20))
  size = each(17, 20, 32)
  migration = layout.evolve(classifieds(), :fixed(size))
  var records = zeros(41)
  expect migration.convert_all(edit records, layout.record_size) fails Unconvertible {
    index: 2,
    reason: :wrong_size,
  }

  records.truncate(40)
  _ = migration.convert_all(edit records, layout.record_size)
  expect records == zeros(2 * size)
}

// What the model says that a record should become, or none if it should be refused.
fn expected_listing(
  before: Layout,
  after: Layout,
  merges: Map<Text, Text>,
  record: [u8],
) -> Listing? {
  tree = after.tree()
  listing = read_listing(before, record)
  category = merges.get(listing.category) else listing.category
  if not tree.categories.any(it => it.name == category) { return none }
  moved = try listing.moved(before.tree(), tree, category)
  for attribute in tree.attributes.filter(it => moved.values.has(it.name)) {
    value = before.get(record, before.attribute(attribute.name)) else panic("it was just read")
    if not attribute.kind.can_hold(value) { return none }
  }

  moved
}

// Compares each conversion with the model, and returns the records that could be converted.
fn convert_and_compare(
  before: Layout,
  migration: Migration,
  merges: Map<Text, Text>,
  records: [List<u8>],
) -> List<List<u8>> {
  var together = List<u8>(), converted = List<List<u8>>(), affected = 0
  for record in records {
    expected = expected_listing(before, migration.layout, merges, record) else {
      expect migration.convert(record) fails _
      var mixed = together + record
      expect migration.convert_all(edit mixed, before.record_size) fails _
      expect mixed == together + record
      continue
    }

    new_record = migration.convert(record)
    expect read_listing(migration.layout, new_record) == expected
    expect migration.convert(new_record) == new_record
    if migration.affected_categories().any(name => before.category_of(record) == name) {
      affected += 1
      expect migration.layout.category_of(record) fails _
    } else {
      expect new_record == record
    }

    together.extend(record)
    converted.push(new_record)
  }

  expect migration.convert_all(edit together, before.record_size) == affected
  expect together == converted.flat_map(record => copy record)
  converted
}

test "through any series of changes to the tree, listings keep what the model says" (seed: u64) {
  var rng = random.new(seed)
  var tree = random_tree(edit rng)
  var layout = Layout.new(tree), records = List<List<u8>>()
  for _ in 0..8 {
    for _ in 0..6 { records.push(random_listing(edit rng, layout)) }
    old_category = pick(edit rng, tree.categories).name
    for _ in 0..rng.between(1, 3) { mutate(edit tree, edit rng) }
    var merges = Map<Text, Text>()
    if rng.chance(0.3) { merges[old_category] = pick(edit rng, tree.categories).name }
    sizing = random_sizing(edit rng, tree, 0.3)
    migration = layout.evolve(tree, sizing, merges)
    records = convert_and_compare(layout, migration, merges, records)
    layout = if rng.chance(0.5) {
      migration.layout
    } else {
      Layout.from_json(migration.layout.to_json())
    }
  }
}

test "listings survive sixty changes to a tree of 700 attributes, which move few of them" {
  set_time_limit(120s)
  var rng = random.new(2)
  var tree = catalog.large_tree(edit rng)
  layout = Layout.new(tree, :fixed(224))
  records = List.filled_by(300, _ => random_listing(edit rng, layout))
  for _ in 0..60 { catalog.change(edit tree, edit rng) }
  migration = layout.evolve(tree)
  expect 0 < migration.moves.size <= 30
  expect convert_and_compare(layout, migration, Map(), records).size == records.size
}

test "a price that becomes a float refuses the store, unless every price has been cleared" {
  layout = fuel_layout()
  var tree = fuel_tree(), unpriced = car_with(layout, "petrol")
  layout.clear(edit unpriced, layout.attribute("price"))
  tree.attributes[0].kind = :float64
  migration = layout.evolve(tree, :fixed(24))
  var records = unpriced + car_with(layout, "petrol")
  refusal = Unconvertible { index: 1, reason: :cannot_hold("price") }
  expect migration.convert_all(edit records, 16) fails refusal
  expect "{refusal}"
    == "listing 1 can't be converted: the value is the wrong kind or too large for 'price'"

  expect migration.convert_all(edit unpriced, 16) == 1 and unpriced.size == 24
  values: List<(Str, Int)> = [("cc", 1598), ("months", 24)]
  expect unpriced == listing_with(migration.layout, "cars", ["petrol", "warranty"], values)
}
