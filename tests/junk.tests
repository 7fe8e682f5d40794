// Records whose tag is good, and whose other bytes could be anything.
import random
import sharedslots { Layout }
import ../src/model
import ../src/samples { mutate, random_tree }

test "an attribute outside its categories is absent, in a new layout or an evolved one" (
  seed: u64,
) {
  var rng = random.new(seed)
  var tree = random_tree(edit rng)
  var layout = Layout.new(tree)
  ids = Map.of(tree.attributes, it => (it.name, layout.attribute(it.name)))
  for _ in 0..4 {
    for category in tree.categories {
      size = layout.record_size - 3
      junk = if rng.chance(0.5) { rng.bytes(size) } else { List.filled(size, u8(0xff)) }
      record = layout.new_listing(category.name)[..3] + junk
      inside = model.attributes_with(tree, category.name, model.offered_groups(tree, category.name))
      for name, id in ids {
        if not inside.has(name) { expect layout.get(record, id) is none }
      }
    }

    mutate(edit tree, edit rng)
    layout = layout.evolve(tree).layout
  }
}

test "a call may refuse a damaged record, but none panics" (seed: u64) {
  var rng = random.new(seed)
  tree = random_tree(edit rng)
  layout = Layout.new(tree)
  var changed = copy tree
  mutate(edit changed, edit rng)
  migration = layout.evolve(changed)
  for category in tree.categories {
    var record = layout.new_listing(category.name)[..3] + rng.bytes(layout.record_size - 3)
    for it in tree.attributes {
      _ = layout.get(record, layout.attribute(it.name)) catch _ {}
    }

    var records = record + record
    _ = migration.convert_all(edit records, layout.record_size) catch _ {}
    layout.change_category(edit record, "c0") catch _ {}
    layout.set_groups(edit record, [])
  }
}
