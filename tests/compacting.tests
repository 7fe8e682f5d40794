import random { Rng }
import sharedslots { Attribute, Category, Layout, LayoutError, Tree }
import ../src/samples { category_in, tangled_tree }
import ./helpers { expect_no_shared_bytes, listing_with, random_listing, read_listing }

fn vehicles() -> Tree {
  Tree {
    attributes: [
      Attribute { name: "seats", kind: :uint8 },
      Attribute { name: "weight", kind: :uint32 },
      Attribute { name: "serial", kind: :int64 },
      Attribute { name: "payload", kind: :uint16 },
      Attribute { name: "engine_cc", kind: :uint16 },
      Attribute { name: "length", kind: :uint16 },
    ],
    categories: [
      Category { name: "cars", attributes: ["seats", "engine_cc"] },
      Category { name: "trucks", attributes: ["weight", "serial", "payload"] },
      Category { name: "boats", attributes: ["seats", "weight", "serial", "length"] },
    ],
  }
}

// Mileage is declared first, though a layout that evolves to this tree meets it last.
fn with_mileage() -> Tree {
  var tree = vehicles()
  tree.attributes.insert(0, Attribute { name: "mileage", kind: :uint32 })
  for name in ["cars", "trucks"] { category_in(edit tree, name).attributes.push("mileage") }
  tree
}

fn grown_layout() -> Layout { Layout.new(vehicles()).evolve(with_mileage()).layout }

test "a layout that has grown compacts to the size that its tree gets afresh" {
  expect Layout.new(vehicles()).record_size == 19
  expect grown_layout().record_size == 23
  expect Layout.new(with_mileage()).record_size == 22
  expect grown_layout().evolve(with_mileage(), :fixed(22)).layout.record_size == 22
}

test "compacting keeps a listing's values, and adds none" {
  layout = grown_layout()
  cargo: List<(Str, Int)> = [
    ("mileage", 82000),
    ("weight", 7500),
    ("serial", -1),
    ("payload", 3000),
  ]
  truck = listing_with(layout, "trucks", [], cargo)
  boat = listing_with(layout, "boats", [], [("seats", 6), ("length", 12)])
  migration = layout.evolve(with_mileage(), :fixed(22))
  compact = migration.layout
  for record in [truck, boat] {
    expect read_listing(compact, migration.convert(record)) == read_listing(layout, record)
  }

  for name in ["mileage", "weight", "serial"] {
    expect compact.get(migration.convert(boat), compact.attribute(name)) is none
  }
}

test "a layout that's been saved and loaded compacts too" {
  loaded = Layout.from_json(grown_layout().to_json())
  expect loaded.evolve(with_mileage(), :fixed(22)).layout.record_size == 22
}

test "a fixed record takes a change that would fit it afresh" {
  expect Layout.new(vehicles(), :fixed(22)).evolve(with_mileage()).layout.record_size == 22
}

test "a refusal names the size that the tree gets afresh" {
  // A truck needs 18 bytes of values, 3 of tag and 1 of flags.
  expect Layout.new(vehicles()).evolve(with_mileage(), :fixed(21)) fails :does_not_fit(22)
}

test "an attribute that has been removed doesn't keep a tree from fitting" {
  var tree = vehicles()
  tree.attributes.insert(0, Attribute { name: "color", kind: :text(10) })
  category_in(edit tree, "boats").attributes.push("color")
  expect Layout.new(tree).evolve(with_mileage(), :fixed(22)).layout.record_size == 22
}

test "a size that a layout's own history can reach isn't refused for being smaller than afresh" {
  var tree = with_mileage()
  layout = Layout.new(Tree { attributes: tree.attributes })
  tree.attributes.push(tree.attributes.remove(0))
  expect Layout.new(tree).record_size == 23
  expect layout.evolve(tree, :fixed(22)).layout.record_size == 22
  expect layout.evolve(tree, :fixed(21)) fails :does_not_fit(22)
}

// A layout whose attributes have come, gone, and changed their order and size.
fn layout_with_history(edit rng: Rng) -> Layout {
  var layout = Layout.new(tangled_tree(edit rng))
  for _ in 0..rng.below(2) { layout = layout.evolve(tangled_tree(edit rng)).layout }
  if rng.chance(0.5) { layout } else { Layout.from_json(layout.to_json()) }
}

test "whatever its history, a layout takes any tree at the size that it gets afresh" (seed: u64) {
  var rng = random.new(seed)
  layout = layout_with_history(edit rng)
  tree = tangled_tree(edit rng)
  afresh = Layout.new(tree).record_size
  evolved = layout.evolve(tree, :fixed(afresh)).layout
  expect evolved.record_size == afresh
  expect_no_shared_bytes(evolved)
}

test "a refusal names a size that's accepted, and that's no larger than afresh" (seed: u64) {
  var rng = random.new(seed)
  layout = layout_with_history(edit rng)
  tree = tangled_tree(edit rng)
  afresh = Layout.new(tree).record_size
  asked = rng.below(afresh)
  _ = layout.evolve(tree, :fixed(asked)) catch LayoutError.does_not_fit(named) {
    expect asked < named <= afresh
    expect layout.evolve(tree, :fixed(named)).layout.record_size == named
    return
  }
}

test "whatever its history, compacting a layout keeps every listing's values" (seed: u64) {
  var rng = random.new(seed)
  tree = tangled_tree(edit rng)
  layout = layout_with_history(edit rng).evolve(tree).layout
  listings = List.filled_by(40, _ => random_listing(edit rng, layout))
  migration = layout.evolve(tree, :fixed(Layout.new(tree).record_size))
  compact = migration.layout
  var records = listings.flat_map(record => copy record)
  _ = migration.convert_all(edit records, layout.record_size)
  expect records.chunks(compact.record_size).map(record => read_listing(compact, record))
    == listings.map(record => read_listing(layout, record))

  expect_no_shared_bytes(compact)
}

// Work that's done for each byte of a record would take this test past its time limit.
test "whatever its texts' capacities, a tree is laid out, evolved and compacted" (seed: u64) {
  var rng = random.new(seed)
  var layout = Layout.new(Tree {})
  for bits in [24, 24, 24, rng.between(1, 24)] {
    tree = tangled_tree(edit rng, widest: 1 << bits)
    afresh = Layout.new(tree).record_size
    layout = layout.evolve(tree, :flexible).layout.evolve(tree, :fixed(afresh)).layout
    expect layout.record_size == afresh
  }
}
