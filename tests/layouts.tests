import random
import sharedslots { Attribute, Layout, Tree }
import ../src/model
import ../src/samples { classifieds, random_tree }

test "a record is as large as its largest listing, plus a tag and flags" {
  // A car and a home each take 12 bytes, of the 22 that are declared. A car has 9 flags.
  expect Layout.new(classifieds()).record_size == 3 + 12 + 2
  expect Layout.new(Tree {}).record_size == 3
}

test "a fixed size is used as given, or refused" {
  expect Layout.new(classifieds(), :fixed(64)).record_size == 64
  expect Layout.new(classifieds(), :fixed(17)).record_size == 17
  expect Layout.new(classifieds(), :fixed(each(0, 16))) fails :does_not_fit(17)
}

test "an attribute that's in no category takes no room" {
  var tree = classifieds()
  tree.attributes.push(Attribute { name: "essay", kind: :text(1000) })
  layout = Layout.new(tree)
  expect layout.record_size == 17 and layout.offset_of(layout.attribute("essay")) is none
}

test "no two attributes of any possible listing share a byte" (seed: u64) {
  var rng = random.new(seed)
  tree = random_tree(edit rng)
  layout = Layout.new(tree)
  for names in model.possible_listings(tree) {
    var taken = Set<Int>()
    for attribute in tree.attributes.filter(it => names.has(it.name)) {
      offset = layout.offset_of(layout.attribute(attribute.name)) else panic("it has no offset")
      for byte in offset..offset + attribute.kind.width() {
        expect 3 <= byte < layout.record_size - 1
        expect taken.add(byte)
      }
    }
  }
}

test "a layout says which attributes can appear together" {
  layout = Layout.new(classifieds())
  engine = layout.attribute("engine_cc")
  expect layout.can_appear_together(engine, layout.attribute(each("price", "warranty_months")))
  expect not layout.can_appear_together(engine, layout.attribute(each("bedrooms", "battery_kwh")))
}
