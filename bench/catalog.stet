// Makes up the tree of a large classifieds site, for the benchmark and the tests.
import random { Rng }
import ../src/tree { Attribute, Category, Group, Tree }
import ../src/values { Kind }

const kinds: List<Kind> = [
  :boolean,
  :boolean,
  :uint8,
  :uint8,
  :uint16,
  :uint16,
  :uint32,
  :int32,
  :float64,
  :text(7),
  :text(17),
]

// The tree has 517 categories on four levels, and about 700 attributes. Sixty of those turn up in
// unrelated branches, as a color or a brand would.
pub fn large_tree(edit rng: Rng) -> Tree {
  var tree = Tree {}
  widespread = declare(edit tree, edit rng, 60)
  tree.categories.push(Category { name: "all", attributes: declare(edit tree, edit rng, 6) })
  for i in 0..12 {
    section = "s{i}"
    attributes = declare(edit tree, edit rng, 5)
    groups = declare_groups(edit tree, edit rng, section)
    tree.categories.push(Category { name: section, parent: "all", attributes, groups })
    for j in 0..6 {
      add_category(edit tree, edit rng, "{section}/{j}", section, 2, widespread)
      for k in 0..6 {
        add_category(
          edit tree,
          edit rng,
          "{section}/{j}/{k}",
          "{section}/{j}",
          Int(k < 4),
          widespread,
        )
      }
    }
  }

  tree
}

// Declares some new attributes, and returns their names.
fn declare(edit tree: Tree, edit rng: Rng, count: Size) -> List<Text> {
  names = List.filled_by(count, i => "a{tree.attributes.size + i}")
  for name in names {
    tree.attributes.push(Attribute { name, kind: kinds[rng.below(kinds.size)] })
  }

  names
}

// Declares three rival groups and one that stands alone, and returns their names.
fn declare_groups(edit tree: Tree, edit rng: Rng, section: Str) -> List<Text> {
  names = List.filled_by(4, i => "{section}-g{i}")
  for i, name in names {
    attributes = declare(edit tree, edit rng, 3)
    tree.groups.push(Group { name, attributes, choice: if i < 3 { section } else { none } })
  }

  names
}

fn add_category(
  edit tree: Tree,
  edit rng: Rng,
  name: Str,
  parent: Str,
  own: Size,
  widespread: [Text],
) {
  attributes = declare(edit tree, edit rng, own) + rng.sample(widespread, rng.below(4))
  tree.categories.push(Category { name, parent, attributes })
}

// Makes one ordinary change to a large tree.
pub fn change(edit tree: Tree, edit rng: Rng) {
  at = rng.between(1, tree.categories.size - 1)
  existing = tree.attributes[rng.below(tree.attributes.size)].name
  match rng.below(3) {
    0 => tree.categories[at].attributes.push(existing)
    1 => {
      added = declare(edit tree, edit rng, 1)
      tree.categories[at].attributes.extend(added)
    }
    else => {
      parent = copy tree.categories[at].name
      attributes = declare(edit tree, edit rng, 2) + [existing]
      tree.categories.push(Category { name: "c{tree.categories.size}", parent, attributes })
    }
  }
}
