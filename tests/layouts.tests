import random
import sharedslots { Attribute, Layout, Tree }
import ../bench/catalog
import ../src/samples { classifieds, random_tree }
import ./helpers { expect_no_shared_bytes }

test "a record is as large as its largest listing, plus a tag and flags" {
  // A car and a home each take 12 bytes, of the 22 that are declared. A car has 9 flags.
  expect Layout.new(classifieds()).record_size == 3 + 12 + 2
  expect Layout.new(Tree {}).record_size == 3
}

test "a fixed size is used as given, or refused" {
  expect Layout.new(classifieds(), :fixed(64)).record_size == 64
  expect Layout.new(classifieds(), :fixed(17)).record_size == 17
  expect Layout.new(classifieds(), :fixed(each(0, 16))) fails :does_not_fit(17)
}

test "an attribute that's in no category takes no room" {
  var tree = classifieds()
  tree.attributes.push(Attribute { name: "essay", kind: :text(1000) })
  layout = Layout.new(tree)
  expect layout.record_size == 17 and layout.offset_of(layout.attribute("essay")) is none
}

test "no two attributes of any possible listing share a byte" (seed: u64) {
  var rng = random.new(seed)
  expect_no_shared_bytes(Layout.new(random_tree(edit rng)))
}

test "a large tree with thirty texts of up to 16 MiB is laid out within a test's time limit" {
  var rng = random.new(1)
  var tree = catalog.large_tree(edit rng)
  for i in 0..30 { tree.attributes[i].kind = :text(rng.between(1, 16_000_000)) }
  expect Layout.new(tree).record_size < tree.attributes.sum(it => it.kind.width()) / 2
}

test "a layout says which attributes can appear together" {
  layout = Layout.new(classifieds())
  engine = layout.attribute("engine_cc")
  expect layout.can_appear_together(engine, layout.attribute(each("price", "warranty_months")))
  expect not layout.can_appear_together(engine, layout.attribute(each("bedrooms", "battery_kwh")))
}
