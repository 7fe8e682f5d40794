// Trees that the tests share.
import random { Rng }
import ./tree { Attribute, Category, Group, Tree }
import ./values { Kind }

pub fn classifieds() -> Tree {
  Tree {
    attributes: [
      Attribute { name: "price", kind: :uint32 },
      Attribute { name: "mileage", kind: :uint32 },
      Attribute { name: "engine_cc", kind: :uint16 },
      Attribute { name: "battery_kwh", kind: :uint16 },
      Attribute { name: "doors", kind: :uint8 },
      Attribute { name: "warranty_months", kind: :uint8 },
      Attribute { name: "bedrooms", kind: :uint8 },
      Attribute { name: "postcode", kind: :text(7) },
    ],
    groups: [
      Group { name: "petrol", attributes: ["engine_cc"], choice: "power" },
      Group { name: "electric", attributes: ["battery_kwh"], choice: "power" },
      Group { name: "warranty", attributes: ["warranty_months"] },
    ],
    categories: [
      Category { name: "all", attributes: ["price"] },
      Category { name: "vehicles", parent: "all", attributes: ["mileage"], groups: ["warranty"] },
      Category {
        name: "cars",
        parent: "vehicles",
        attributes: ["doors"],
        groups: ["petrol", "electric"],
      },
      Category { name: "motorbikes", parent: "vehicles", attributes: ["engine_cc"] },
      Category { name: "homes", parent: "all", attributes: ["bedrooms", "postcode"] },
    ],
  }
}

pub fn category_in(tree: Tree, name: Str) -> edit Category {
  tree.categories.first_where(category => category.name == name) else panic("no such category")
}

pub fn pick<T: Copy>(edit rng: Rng, items: [T]) -> T { items[rng.below(items.size)] }

fn random_kind(edit rng: Rng) -> Kind {
  text = Kind.text(rng.between(1, 6))
  pick(edit rng, [text, :boolean, :uint8, :uint16, :uint32, :int32, :int64, :float64])
}

// A small tree, or several, in which the same attributes and groups turn up in unrelated branches.
pub fn random_tree(edit rng: Rng) -> Tree {
  attributes = List.filled_by(rng.between(1, 14), i => "a{i}")
  groups = List.filled_by(rng.between(1, 5), i => "g{i}")
  Tree {
    attributes: attributes.map(name => Attribute { name, kind: random_kind(edit rng) }),
    groups: groups.map(name => Group {
      name,
      attributes: rng.sample(attributes, rng.below(4)),
      choice: if rng.chance(0.7) { "choice{rng.below(2)}" } else { none },
    }),
    categories: List.filled_by(rng.between(1, 7), i => Category {
      name: "c{i}",
      parent: if i > 0 and rng.chance(0.8) { "c{rng.below(i)}" } else { none },
      attributes: rng.sample(attributes, rng.below(4)),
      groups: rng.sample(groups, rng.below(3)),
    }),
  }
}
