// A small site with four versions of its tree, which the tests of a history share.
import sharedslots { Attribute, Category, History, Layout, Sizing, Tree }

pub fn first_tree() -> Tree {
  Tree {
    attributes: [
      Attribute { name: "price", kind: :uint32 },
      Attribute { name: "mileage", kind: :uint32 },
      Attribute { name: "doors", kind: :uint8 },
      Attribute { name: "rooms", kind: :uint8 },
    ],
    categories: [
      Category { name: "cars", attributes: ["price", "mileage", "doors"] },
      Category { name: "vans", attributes: ["price", "mileage"] },
      Category { name: "homes", attributes: ["price", "rooms"] },
    ],
  }
}

// Whether the site saves its history and loads it again after every step.
pub type Saving = in_memory | reloaded

pub fn Saving.after_step(self, edit history: History) {
  if self is :reloaded { history = History.from_json(history.to_json()) }
}

pub fn Saving.change(
  self,
  edit history: History,
  tree: Tree,
  sizing: Sizing? = none,
  merges: Map<Text, Text> = Map(),
) {
  _ = history.change(tree, sizing, merges)
  @after_step(edit history)
}

// Cars lose their doors. Then they get them back, and vans are merged into them. Then the record
// grows from 16 bytes to 24, and a new category takes the name of vans.
pub fn four_versions(saving: Saving) -> History {
  var tree = first_tree()
  var history = History.new(Layout.new(tree, :fixed(16)))
  saving.after_step(edit history)
  tree.categories[0].attributes = ["price", "mileage"]
  saving.change(edit history, tree)
  tree = first_tree()
  tree.categories.retain(category => category.name != "vans")
  saving.change(edit history, tree, merges: Map.of_pairs([("vans", "cars")]))
  tree.categories.push(Category { name: "vans", attributes: ["price"] })
  saving.change(edit history, tree, :fixed(24))
  history
}

pub fn layout_in(history: History, version: Int) -> Layout {
  history.layout_of(version) else panic("no such version")
}
