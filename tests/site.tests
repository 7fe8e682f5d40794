// A small site with four versions of its tree, which the tests of a history share.
import sharedslots { Attribute, Category, History, Layout, Sizing, Tree }
import ./helpers { listing_with }

pub fn first_tree() -> Tree {
  Tree {
    attributes: [
      Attribute { name: "price", kind: :uint32 },
      Attribute { name: "mileage", kind: :uint32 },
      Attribute { name: "doors", kind: :uint8 },
      Attribute { name: "rooms", kind: :uint8 },
    ],
    categories: [
      Category { name: "cars", attributes: ["price", "mileage", "doors"] },
      Category { name: "vans", attributes: ["price", "mileage"] },
      Category { name: "homes", attributes: ["price", "rooms"] },
    ],
  }
}

// Whether the site saves its history and loads it again after every step.
pub type Saving = in_memory | reloaded

pub fn Saving.after_step(self, edit history: History) {
  if self is :reloaded { history = History.from_json(history.to_json()) }
}

pub fn Saving.change(
  self,
  edit history: History,
  tree: Tree,
  sizing: Sizing? = none,
  merges: Map<Text, Text> = Map(),
  renames: Map<Text, Text> = Map(),
) {
  _ = history.change(tree, sizing, merges, renames)
  @after_step(edit history)
}

// Cars lose their doors. Then they get them back, and vans are merged into them. Then the record
// grows from 16 bytes to 24, and a new category takes the name of vans.
pub fn four_versions(saving: Saving) -> History {
  var tree = first_tree()
  var history = History.new(Layout.new(tree, :fixed(16)))
  saving.after_step(edit history)
  tree.categories[0].attributes = ["price", "mileage"]
  saving.change(edit history, tree)
  tree = first_tree()
  tree.categories.retain(category => category.name != "vans")
  saving.change(edit history, tree, merges: Map.of_pairs([("vans", "cars")]))
  tree.categories.push(Category { name: "vans", attributes: ["price"] })
  saving.change(edit history, tree, :fixed(24))
  history
}

pub fn layout_in(history: History, version: Int) -> Layout {
  history.layout_of(version) else panic("no such version")
}

pub fn stored_under(
  history: History,
  version: Int,
  category: Str,
  numbers: [(Str, Int)],
) -> List<u8> {
  listing_with(layout_in(history, version), category, [], numbers)
}

pub data Listings { old_car: List<u8>, van: List<u8>, home: List<u8>, newer_car: List<u8> }

// The site's listings, as they were stored.
pub fn stored_listings(history: History) -> Listings {
  Listings {
    old_car: stored_under(history, 1, "cars", [("price", 4500), ("mileage", 82_000), ("doors", 5)]),
    van: stored_under(history, 1, "vans", [("price", 7000), ("mileage", 60_000)]),
    home: stored_under(history, 1, "homes", [("price", 250_000), ("rooms", 4)]),
    newer_car: stored_under(history, 3, "cars", [("price", 900), ("doors", 3)]),
  }
}

// What each of them has to become, written afresh under the current version.
pub fn current_listings(history: History) -> Listings {
  now = history.current_version()
  Listings {
    old_car: stored_under(history, now, "cars", [("price", 4500), ("mileage", 82_000)]),
    van: stored_under(history, now, "cars", [("price", 7000), ("mileage", 60_000)]),
    home: stored_under(history, now, "homes", [("price", 250_000), ("rooms", 4)]),
    newer_car: stored_under(history, now, "cars", [("price", 900), ("doors", 3)]),
  }
}

// Version 5 makes the mileage 16 bits, and version 6 makes it 32 again.
pub fn with_narrowed_mileage(saving: Saving) -> History {
  var history = four_versions(saving)
  var tree = history.layout.tree()
  tree.attributes[1].kind = :uint16
  saving.change(edit history, tree)
  tree.attributes[1].kind = :uint32
  saving.change(edit history, tree)
  history
}
