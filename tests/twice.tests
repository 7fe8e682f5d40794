// Records that are stored end to end, and are cut at the wrong size because they've been converted
// already, or have missed a conversion.
import random
import sharedslots { Attribute, Category, Layout, Tree, Unconvertible }
import ../src/samples { classifieds, mutate, random_tree }
import ./helpers { listing_with, random_listing }

fn blanks(layout: Layout, count: Size) -> List<u8> { List.filled(count * layout.record_size, 0) }

test "listings that have changed their size aren't converted twice, even among blanks" {
  layout = Layout.new(classifieds(), :fixed(20))
  migration = layout.evolve(classifieds(), :fixed(each(18, 30, 40)))
  home = listing_with(layout, "homes", [], [("price", 9)])
  var records = blanks(layout, each(0..3)) + home
  records.grow_to(20 * layout.record_size, 0)
  _ = migration.convert_all(edit records, layout.record_size)
  once = copy records
  expect migration.convert_all(edit records, layout.record_size) fails Unconvertible { .. }
  expect records == once
}

test "a new tag that reads as an old one, a byte further on, isn't converted twice" {
  tree = Tree {
    attributes: [Attribute { name: "price", kind: :uint8 }],
    categories: List.filled_by(255, i => Category { name: "c{i}", attributes: ["price"] }),
  }

  layout = Layout.new(tree, :fixed(9))
  migration = layout.evolve(tree, :fixed(8))
  var records =
    blanks(layout, 1) + listing_with(layout, "c0", [], [("price", 0)]) + blanks(layout, 7)
  _ = migration.convert_all(edit records, layout.record_size)
  once = copy records

  // Cut at the old size, these are a blank, a listing with the tag 1, and more blanks.
  expect once[8..12] == [0, 1, 0, 0]
  expect migration.convert_all(edit records, layout.record_size) fails Unconvertible {
    index: 0,
    reason: :wrong_size,
  }

  expect records == once
}

test "listings that missed a change of size don't pass for blanks in the next change" {
  first = Layout.new(classifieds(), :fixed(20))
  second = first.evolve(classifieds(), :fixed(30)).layout
  stale = blanks(first, 2) + listing_with(first, "homes", [], [("price", 9)])
  var records = copy stale
  migration = second.evolve(classifieds(), :fixed(each(30, 40)))
  expect migration.convert_all(edit records, 20) fails Unconvertible {
    index: 0,
    reason: :wrong_size,
  }

  expect migration.convert_all(edit records, 30) fails Unconvertible {
    index: 1,
    reason: :unknown_tag,
  }

  expect records == stale
}

test "whatever the sizes, a second conversion changes no listing" (seed: u64) {
  var rng = random.new(seed)
  var tree = random_tree(edit rng)
  layout = Layout.new(tree)
  mutate(edit tree, edit rng)
  size = Layout.new(tree).record_size + rng.below(layout.record_size)
  migration = layout.evolve(tree, :fixed(size))

  // With this many records, both sizes divide the converted bytes.
  var records = blanks(layout, rng.below(3)) + random_listing(edit rng, layout)
  records.grow_to(layout.record_size * layout.record_size, 0)
  _ = migration.convert_all(edit records, layout.record_size) catch _ { return }
  once = copy records
  expect (migration.convert_all(edit records, layout.record_size) catch _ { 0 }) == 0
  expect records == once
}
