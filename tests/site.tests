// A small site with four versions of its tree, which the tests of a history share.
import sharedslots { Attribute, Category, History, Layout, Tree }

pub fn first_tree() -> Tree {
  Tree {
    attributes: [
      Attribute { name: "price", kind: :uint32 },
      Attribute { name: "mileage", kind: :uint32 },
      Attribute { name: "doors", kind: :uint8 },
      Attribute { name: "rooms", kind: :uint8 },
    ],
    categories: [
      Category { name: "cars", attributes: ["price", "mileage", "doors"] },
      Category { name: "vans", attributes: ["price", "mileage"] },
      Category { name: "homes", attributes: ["price", "rooms"] },
    ],
  }
}

// Cars lose their doors. Then they get them back, and vans are merged into them. Then the record
// grows from 16 bytes to 24, and a new category takes the name of vans.
pub fn four_versions() -> History {
  var tree = first_tree()
  var history = History.new(Layout.new(tree, :fixed(16)))
  tree.categories[0].attributes = ["price", "mileage"]
  _ = history.change(tree)
  tree = first_tree()
  tree.categories.retain(category => category.name != "vans")
  _ = history.change(tree, merges: Map.of_pairs([("vans", "cars")]))
  tree.categories.push(Category { name: "vans", attributes: ["price"] })
  _ = history.change(tree, :fixed(24))
  history
}

pub fn layout_in(history: History, version: Int) -> Layout {
  history.layout_of(version) else panic("no such version")
}
