// Compares each change that renames attributes with its twin, in which the names stay.
import random
import sharedslots { Layout, ListingError, Migration, Move, Sizing, Tree }
import ../src/samples { mutate, pick, random_renames, random_tree, renamed }
import ./helpers { expect_no_shared_bytes, random_listing, read_listing }

fn with_new_name(reason: ListingError, renames: Map<Text, Text>) -> ListingError {
  match reason {
    :cannot_hold(name) => :cannot_hold(renames.get(name) else name)
    :needs_group(name) => :needs_group(renames.get(name) else name)
    else => reason
  }
}

fn compare(migration: Migration, twin: Migration, renames: Map<Text, Text>, record: [u8]) {
  expected = twin.convert(record) catch reason {
    expect migration.convert(record) fails with_new_name(reason, renames)
    return
  }

  expect migration.convert(record) == expected
  expect read_listing(migration.layout, expected)
    == read_listing(twin.layout, expected).renamed(renames)
}

test "a change does just what it would have done had the names stayed" (seed: u64) {
  var rng = random.new(seed)
  var trees: List<Tree> = [random_tree(edit rng)]
  var layout = Layout.new(trees[0])
  for _ in 0..8 {
    var tree = if rng.chance(0.3) { pick(edit rng, trees) } else { layout.tree() }
    for _ in 0..rng.between(1, 3) { mutate(edit tree, edit rng) }
    var merges = Map<Text, Text>()
    merged = pick(edit rng, layout.tree().categories).name
    if rng.chance(0.3) { merges[merged] = pick(edit rng, tree.categories).name }
    sizing: Sizing = if rng.chance(0.3) { :fixed(Layout.new(tree).record_size) } else { :flexible }
    renames = random_renames(edit rng, layout.tree(), tree)

    twin = layout.evolve(tree, sizing, merges)
    migration = layout.evolve(renamed(tree, renames), sizing, merges, renames)
    expect migration.affected_categories() == twin.affected_categories()
    expect migration.moves
      == twin.moves.map(it => Move { ..it, attribute: renames.get(it.attribute) else it.attribute })
    for it in tree.attributes {
      id = migration.layout.attribute(renames.get(it.name) else it.name)
      expect id == twin.layout.attribute(it.name)
    }

    for _ in 0..6 {
      compare(migration, twin, renames, random_listing(edit rng, layout))
    }

    layout = Layout.from_json(migration.layout.to_json())
    expect_no_shared_bytes(layout)
    trees.push(layout.tree())
  }
}

test "renames alone move nothing and affect nobody, whatever the layout's history" (seed: u64) {
  var rng = random.new(seed)
  var layout = Layout.new(random_tree(edit rng))
  for _ in 0..6 {
    var tree = layout.tree()
    mutate(edit tree, edit rng)
    sizing: Sizing = if rng.chance(0.5) { :fixed(Layout.new(tree).record_size) } else { :flexible }
    layout = layout.evolve(tree, sizing).layout
    record = random_listing(edit rng, layout)

    renames = random_renames(edit rng, tree, tree)
    migration = layout.evolve(renamed(tree, renames), renames: renames)
    expect migration.moves == [] and migration.affected_categories() == []
    expect read_listing(migration.layout, record) == read_listing(layout, record).renamed(renames)
    layout = migration.layout
  }
}
