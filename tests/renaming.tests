import random
import sharedslots {
  Attribute, Category, Group, History, Layout, ListingError, Migration, Move, Reached, Refusal,
  Tree,
}
import ../src/samples { category_in, mutate, pick, random_renames, random_tree, renamed }
import ./helpers {
  expect_no_shared_bytes, listing_with, random_listing, random_sizing, read_listing,
}
import ./site { Saving, layout_in }

fn misspelled() -> Tree {
  Tree {
    attributes: [
      Attribute { name: "price", kind: :uint32 },
      Attribute { name: "milage", kind: :uint32 },
      Attribute { name: "rooms", kind: :uint8 },
    ],
    categories: [
      Category { name: "cars", attributes: ["price", "milage"] },
      Category { name: "vans", attributes: ["price", "milage"] },
      Category { name: "homes", attributes: ["price", "rooms"] },
    ],
  }
}

fn rename(from: Str, to: Str) -> Map<Text, Text> { Map.of_pairs([(from, to)]) }

fn corrected() -> Tree { renamed(misspelled(), rename("milage", "mileage")) }

data Site { layout: Layout, car: List<u8>, van: List<u8>, home: List<u8> }

fn new_site() -> Site {
  layout = Layout.new(misspelled(), :fixed(16))
  Site {
    layout,
    car: listing_with(layout, "cars", [], [("price", 4500), ("milage", 82_000)]),
    van: listing_with(layout, "vans", [], [("price", 7000), ("milage", 60_000)]),
    home: listing_with(layout, "homes", [], [("price", 250_000), ("rooms", 4)]),
  }
}

// Whether the record has just these values.
fn reads_as(layout: Layout, record: [u8], numbers: [(Str, Int)]) -> Bool {
  category = layout.category_of(record) else return false
  read_listing(layout, record) == read_listing(layout, listing_with(layout, category, [], numbers))
}

fn converts_to(migration: Migration, record: [u8], numbers: [(Str, Int)]) -> Bool {
  reads_as(migration.layout, migration.convert(record), numbers)
}

test "a renamed attribute keeps its offset, its values and its id" {
  Site { layout, car, home, .. } = new_site()
  milage = layout.attribute("milage")
  migration = layout.evolve(corrected(), renames: rename("milage", "mileage"))
  after = migration.layout
  expect migration.moves == [] and migration.affected_categories() == []
  expect after.offset_of(after.attribute("mileage")) == layout.offset_of(milage)
  expect reads_as(after, car, [("price", 4500), ("mileage", 82_000)])
  expect after.get(home, after.attribute("mileage")) is none
  expect after.get(car, milage) == :integer(82_000)
  expect after.attribute("milage") fails :undeclared(:attribute("milage"))
}

test "a rename that isn't given isn't guessed" {
  Site { layout, car, .. } = new_site()
  migration = layout.evolve(corrected())
  expect migration.affected_categories() == ["cars", "vans"]
  expect converts_to(migration, car, [("price", 4500)])
}

test "one change renames two attributes, and takes one of them out of a category" {
  Site { layout, car, van, home } = new_site()
  renames = Map<Text, Text>.of_pairs([("milage", "mileage"), ("rooms", "bedrooms")])
  var tree = renamed(misspelled(), renames)
  category_in(edit tree, "vans").attributes = ["price"]
  migration = layout.evolve(tree, renames: renames)
  expect migration.affected_categories() == ["vans"]
  expect reads_as(migration.layout, car, [("price", 4500), ("mileage", 82_000)])
  expect reads_as(migration.layout, home, [("price", 250_000), ("bedrooms", 4)])
  expect converts_to(migration, van, [("price", 7000)])
}

test "one change renames an attribute and narrows it" {
  Site { layout, car, van, .. } = new_site()
  var tree = corrected()
  tree.attributes[1].kind = :uint16
  migration = layout.evolve(tree, renames: rename("milage", "mileage"))
  expect converts_to(migration, van, [("price", 7000), ("mileage", 60_000)])
  expect migration.convert(car) fails :cannot_hold("mileage")
}

test "a rename is refused for the name that's missing" {
  layout = new_site().layout
  (from, to, missing) = each(
    ("miles", "mileage", "miles"),
    ("milage", "odometer", "odometer"),
    ("milage", "milage", "milage"),
    ("mileage", "mileage", "mileage"),
  )

  expect layout.evolve(corrected(), renames: rename(from, to)) fails :undeclared(
    :attribute(missing)
  )
}

test "an attribute that has been removed can't be renamed" {
  layout = new_site().layout.evolve(corrected()).layout
  expect layout.evolve(corrected(), renames: rename("milage", "mileage")) fails :undeclared(
    :attribute("milage")
  )
}

test "renaming an attribute to its own name does nothing" {
  layout = new_site().layout
  migration = layout.evolve(misspelled(), renames: rename("price", "price"))
  expect migration.moves == [] and migration.affected_categories() == []
  expect migration.layout.to_json() == layout.to_json()
}

test "a move and a refused edit use the new name" {
  Site { layout, car, .. } = new_site()
  var tree = misspelled()
  category_in(edit tree, "homes").attributes.push("milage")
  expect layout.evolve(tree).moves == [Move { attribute: "milage", from: 7, to: 8 }]

  renames = rename("milage", "mileage")
  migration = layout.evolve(renamed(tree, renames), renames: renames)
  expect migration.moves == [Move { attribute: "mileage", from: 7, to: 8 }]
  var record = migration.convert(car)
  milage = layout.attribute("milage")
  expect migration.layout.set(edit record, milage, :integer(-1)) fails :cannot_hold("mileage")
}

test "a conversion that meets a damaged value uses the new name" {
  var tree = misspelled()
  tree.attributes[2].kind = :boolean
  layout = Layout.new(tree)
  rooms = layout.attribute("rooms")
  var home = layout.new_listing("homes")
  layout.set(edit home, rooms, :boolean(true))
  home[try layout.offset_of(rooms)] = 2

  // A conversion reads the value if its kind changes, or if it may need a group.
  if each(false, true) {
    tree.attributes[2].kind = :uint8
  } else {
    tree.groups.push(Group { name: "built", attributes: ["rooms"] })
    tree.categories[2] = Category { name: "homes", groups: ["built"] }
  }

  renames = rename("rooms", "has_rooms")
  migration = layout.evolve(renamed(tree, renames), renames: renames)
  expect migration.convert(home) fails :damaged_value("has_rooms")
  expect layout.get(home, rooms) fails :damaged_value("rooms")
}

test "two attributes can swap names" {
  Site { layout, car, .. } = new_site()
  renames = Map<Text, Text>.of_pairs([("price", "milage"), ("milage", "price")])
  migration = layout.evolve(misspelled(), renames: renames)
  expect converts_to(migration, car, [("milage", 4500), ("price", 82_000)])
}

test "a name that was renamed away is free for a new attribute, which has no values" {
  Site { layout, car, .. } = new_site()
  var tree = corrected()
  tree.attributes.push(Attribute { name: "milage", kind: :uint32 })
  category_in(edit tree, "cars").attributes.push("milage")
  migration = layout.evolve(tree, renames: rename("milage", "mileage"))
  expect migration.layout.attribute("milage") != layout.attribute("milage")
  expect converts_to(migration, car, [("price", 4500), ("mileage", 82_000)])
}

test "renames that would give two attributes one name are refused" {
  layout = new_site().layout
  var renames = rename("milage", "price")
  if each(false, true) { renames["price"] = "price" }
  expect layout.evolve(misspelled(), renames: renames) fails :name_taken("price")
  renames = Map.of_pairs([("milage", "mileage"), ("rooms", "mileage")])
  expect layout.evolve(corrected(), renames: renames) fails :name_taken("mileage")
}

test "a listing is brought up to date through two renames, and old versions keep their names" {
  Site { layout, car, .. } = new_site()
  saving = each(Saving.all)
  var history = History.new(layout)
  saving.change(edit history, corrected(), renames: rename("milage", "mileage"))
  saving.change(edit history, corrected(), :fixed(24))
  renames = rename("mileage", "odometer")
  saving.change(edit history, renamed(corrected(), renames), renames: renames)

  updated = history.update(car)
  expect updated.size == 24
  expect reads_as(history.layout, updated, [("price", 4500), ("odometer", 82_000)])
  expect history.layout.get(updated, layout.attribute("milage")) == :integer(82_000)
  expect reads_as(layout_in(history, 1), car, [("price", 4500), ("milage", 82_000)])
  expect reads_as(layout_in(history, 2), car, [("price", 4500), ("mileage", 82_000)])
}

test "a refused rename adds no version, and one to the same name is no rename at all" {
  var history = History.new(new_site().layout)
  expect history.change(corrected(), renames: rename("miles", "mileage")) fails :undeclared(
    :attribute("miles")
  )
  expect history.change(corrected(), renames: rename("milage", "odometer")) fails :undeclared(
    :attribute("odometer")
  )
  expect history.current_version() == 1

  var plain = copy history
  _ = plain.change(misspelled())
  migration = history.change(misspelled(), renames: rename("price", "price"))
  expect migration.moves == [] and migration.affected_categories() == []
  expect history.to_json() == plain.to_json()
}

test "a refusal in a history has the name from the version that the listing couldn't reach" {
  Site { layout, car, .. } = new_site()
  saving = each(Saving.all)
  var history = History.new(layout), tree = corrected()
  tree.attributes[1].kind = :uint16
  saving.change(edit history, tree, renames: rename("milage", "mileage"))
  renames = rename("mileage", "odometer")
  saving.change(edit history, renamed(tree, renames), renames: renames)
  expect history.update(car) fails Refusal {
    reason: :cannot_hold("mileage"),
    reached: some(Reached { version: 1, .. }),
  }
}

test "rolling a rename back keeps the values if it gives the opposite rename" {
  Site { layout, car, .. } = new_site()
  saving = each(Saving.all)
  var history = History.new(layout)
  saving.change(edit history, corrected(), renames: rename("milage", "mileage"))
  saving.change(edit history, misspelled(), renames: rename("mileage", "milage"))
  expect history.update(car) == car and history.layout.to_json() == layout.to_json()
}

test "a rename can take a removed attribute's name, and that one's id stays absent for good" {
  Site { layout, car, .. } = new_site()
  saving = each(Saving.all)
  (price, milage) = (layout.attribute("price"), layout.attribute("milage"))
  var history = History.new(layout), tree = misspelled()
  tree.attributes.retain(it => it.name != "price")
  for edit it in tree.categories { it.attributes.retain(name => name != "price") }
  saving.change(edit history, tree)
  renames = rename("milage", "price")
  saving.change(edit history, renamed(tree, renames), renames: renames)
  var record = history.update(car)
  expect history.layout.attribute("price") == milage
  expect reads_as(history.layout, record, [("price", 82_000)])
  expect history.layout.get(record, price) is none and history.layout.offset_of(price) is none
  expect history.layout.set(edit record, price, :integer(1)) fails :not_in_category("price")

  // The name is free again, and both names are declared.
  saving.change(edit history, misspelled(), renames: rename("price", "milage"))
  expect reads_as(history.layout, history.update(car), [("milage", 82_000)])
  expect history.layout.attribute("milage") == milage and history.layout.attribute("price") != price
}

fn with_new_name(reason: ListingError, renames: Map<Text, Text>) -> ListingError {
  match reason {
    :cannot_hold(name) => :cannot_hold(renames.get(name) else name)
    :needs_group(name) => :needs_group(renames.get(name) else name)
    else => reason
  }
}

fn compare(migration: Migration, twin: Migration, renames: Map<Text, Text>, record: [u8]) {
  expected = twin.convert(record) catch reason {
    expect migration.convert(record) fails with_new_name(reason, renames)
    return
  }

  expect migration.convert(record) == expected
  expect read_listing(migration.layout, expected)
    == read_listing(twin.layout, expected).renamed(renames)
}

// Compares each change that renames attributes with its twin, in which the names stay.
test "a change does just what it would have done had the names stayed" (seed: u64) {
  var rng = random.new(seed)
  var trees: List<Tree> = [random_tree(edit rng)]
  var layout = Layout.new(trees[0])
  for _ in 0..8 {
    var tree = if rng.chance(0.3) { pick(edit rng, trees) } else { layout.tree() }
    for _ in 0..rng.between(1, 3) { mutate(edit tree, edit rng) }
    var merges = Map<Text, Text>()
    merged = pick(edit rng, layout.tree().categories).name
    if rng.chance(0.3) { merges[merged] = pick(edit rng, tree.categories).name }
    sizing = random_sizing(edit rng, tree, 0.3)
    renames = random_renames(edit rng, layout.tree(), tree)

    twin = layout.evolve(tree, sizing, merges)
    migration = layout.evolve(renamed(tree, renames), sizing, merges, renames)
    expect migration.affected_categories() == twin.affected_categories()
    expect migration.moves
      == twin.moves.map(it => Move { ..it, attribute: renames.get(it.attribute) else it.attribute })
    for it in tree.attributes {
      id = migration.layout.attribute(renames.get(it.name) else it.name)
      expect id == twin.layout.attribute(it.name)
    }

    for _ in 0..6 {
      compare(migration, twin, renames, random_listing(edit rng, layout))
    }

    layout = Layout.from_json(migration.layout.to_json())
    expect_no_shared_bytes(layout)
    trees.push(layout.tree())
  }
}

test "renames alone move nothing and affect nobody, whatever the layout's history" (seed: u64) {
  var rng = random.new(seed)
  var layout = Layout.new(random_tree(edit rng))
  for _ in 0..6 {
    var tree = layout.tree()
    mutate(edit tree, edit rng)
    sizing = random_sizing(edit rng, tree, 0.5)
    layout = layout.evolve(tree, sizing).layout
    record = random_listing(edit rng, layout)

    renames = random_renames(edit rng, tree, tree)
    migration = layout.evolve(renamed(tree, renames), renames: renames)
    expect migration.moves == [] and migration.affected_categories() == []
    expect read_listing(migration.layout, record) == read_listing(layout, record).renamed(renames)
    layout = migration.layout
  }
}
