// Trees that the tests share.
import random { Rng }
import ./tree { Attribute, Category, Group, Tree }
import ./values { Capacity, Kind }

pub fn classifieds() -> Tree {
  Tree {
    attributes: [
      Attribute { name: "price", kind: :uint32 },
      Attribute { name: "mileage", kind: :uint32 },
      Attribute { name: "engine_cc", kind: :uint16 },
      Attribute { name: "battery_kwh", kind: :uint16 },
      Attribute { name: "doors", kind: :uint8 },
      Attribute { name: "warranty_months", kind: :uint8 },
      Attribute { name: "bedrooms", kind: :uint8 },
      Attribute { name: "postcode", kind: :text(7) },
    ],
    groups: [
      Group { name: "petrol", attributes: ["engine_cc"], choice: "power" },
      Group { name: "electric", attributes: ["battery_kwh"], choice: "power" },
      Group { name: "warranty", attributes: ["warranty_months"] },
    ],
    categories: [
      Category { name: "all", attributes: ["price"] },
      Category { name: "vehicles", parent: "all", attributes: ["mileage"], groups: ["warranty"] },
      Category {
        name: "cars",
        parent: "vehicles",
        attributes: ["doors"],
        groups: ["petrol", "electric"],
      },
      Category { name: "motorbikes", parent: "vehicles", attributes: ["engine_cc"] },
      Category { name: "homes", parent: "all", attributes: ["bedrooms", "postcode"] },
    ],
  }
}

pub fn category_in(tree: Tree, name: Str) -> edit Category {
  tree.categories.first_where(category => category.name == name) else panic("no such category")
}

// The same tree, with these attributes under their new names wherever they appear.
pub fn renamed(take tree: Tree, renames: Map<Text, Text>) -> Tree {
  for edit it in tree.attributes { it.name = renames.get(it.name) else it.name }
  for edit it in tree.groups { it.attributes = new_names(it.attributes, renames) }
  for edit it in tree.categories { it.attributes = new_names(it.attributes, renames) }
  tree
}

fn new_names(names: [Text], renames: Map<Text, Text>) -> List<Text> {
  names.map(name => renames.get(name) else name)
}

pub fn pick<T: Copy>(edit rng: Rng, items: [T]) -> T { items[rng.below(items.size)] }

fn random_kind(edit rng: Rng) -> Kind {
  text = Kind.text(rng.between(1, 6))
  pick(edit rng, [text, :boolean, :uint8, :uint16, :uint32, :int32, :int64, :float64])
}

// A small tree, or several, in which the same attributes and groups turn up in unrelated branches.
pub fn random_tree(edit rng: Rng) -> Tree {
  attributes = List.filled_by(rng.between(1, 14), i => "a{i}")
  groups = List.filled_by(rng.between(1, 5), i => "g{i}")
  Tree {
    attributes: attributes.map(name => Attribute { name, kind: random_kind(edit rng) }),
    groups: groups.map(name => Group {
      name,
      attributes: rng.sample(attributes, rng.below(4)),
      choice: if rng.chance(0.7) { "choice{rng.below(2)}" } else { none },
    }),
    categories: List.filled_by(rng.between(1, 7), i => Category {
      name: "c{i}",
      parent: if i > 0 and rng.chance(0.8) { "c{rng.below(i)}" } else { none },
      attributes: rng.sample(attributes, rng.below(4)),
      groups: rng.sample(groups, rng.below(3)),
    }),
  }
}

// A tree that's hard to pack, so that the size which the search finds often depends on the order of
// the attributes. Two such trees have most of their attributes in common, in different orders.
pub fn tangled_tree(edit rng: Rng, widest: Capacity = 30) -> Tree {
  var attributes = rng.sample(List.filled_by(36, i => "a{i}"), 30)
  rng.shuffle(edit attributes)
  groups = List.filled_by(4, i => "g{i}")
  Tree {
    attributes: attributes.map(name => Attribute { name, kind: :text(rng.between(1, widest)) }),
    groups: groups.map(name => Group {
      name,
      attributes: rng.sample(attributes, 1),
      choice: "one",
    }),
    categories: List.filled_by(40, i => Category {
      name: "c{i}",
      attributes: rng.sample(attributes, 3),
      groups: if rng.chance(0.1) { rng.sample(groups, 2) } else { [] },
    }),
  }
}

// Makes one change of any sort to a tree from `random_tree`.
pub fn mutate(edit tree: Tree, edit rng: Rng) {
  attribute = pick(edit rng, tree.attributes).name
  group = pick(edit rng, tree.groups).name
  at = rng.below(tree.categories.size)
  group_at = rng.below(tree.groups.size)
  match rng.below(10) {
    0 | 1 => toggle(edit tree.categories[at].attributes, attribute)
    2 => toggle(edit tree.categories[at].groups, group)
    3 => toggle(edit tree.groups[group_at].attributes, attribute)
    4 => tree.groups[group_at].choice = "choice{rng.below(3)}"
    5 => {
      kind = random_kind(edit rng)
      tree.attributes[rng.below(tree.attributes.size)].kind = kind
    }
    6 => if at > 0 {
      tree.categories[at].parent = tree.categories[rng.below(at)].name
    }
    7 => {
      name = "a{tree.attributes.size}"
      tree.attributes.insert(0, Attribute { name, kind: random_kind(edit rng) })
      tree.categories[at].attributes.push(name)
    }
    8 => tree.groups.reverse()
    else => tree = random_tree(edit rng)
  }
}

// Renames some of the attributes that both trees have. They take each other's names, new ones, and
// those of attributes that earlier trees had, but never one that `mutate` is yet to add.
pub fn random_renames(edit rng: Rng, before: Tree, after: Tree) -> Map<Text, Text> {
  (old_names, names) = (before.attributes.map(it => it.name), after.attributes.map(it => it.name))
  chosen = rng.sample(names.filter(name => old_names.has(name)), rng.below(4))
  spare = List.filled_by(names.size, i => "a{i}") + List.filled_by(4, i => "b{i}")
  var free = chosen + spare.filter(name => not old_names.has(name) and not names.has(name))
  rng.shuffle(edit free)
  Map.of_pairs(List.filled_by(chosen.size, i => (chosen[i], free[i])))
}

fn toggle(edit names: List<Text>, name: Str) {
  if names.has(name) { names.retain(other => other != name) } else { names.push(name) }
}
