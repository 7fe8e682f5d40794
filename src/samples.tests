// Trees that the tests share.
import ./tree { Attribute, Category, Group, Tree }

pub fn classifieds() -> Tree {
  Tree {
    attributes: [
      Attribute { name: "price", kind: :uint32 },
      Attribute { name: "mileage", kind: :uint32 },
      Attribute { name: "engine_cc", kind: :uint16 },
      Attribute { name: "battery_kwh", kind: :uint16 },
      Attribute { name: "doors", kind: :uint8 },
      Attribute { name: "warranty_months", kind: :uint8 },
      Attribute { name: "bedrooms", kind: :uint8 },
      Attribute { name: "postcode", kind: :text(7) },
    ],
    groups: [
      Group { name: "petrol", attributes: ["engine_cc"], choice: "power" },
      Group { name: "electric", attributes: ["battery_kwh"], choice: "power" },
      Group { name: "warranty", attributes: ["warranty_months"] },
    ],
    categories: [
      Category { name: "all", attributes: ["price"] },
      Category { name: "vehicles", parent: "all", attributes: ["mileage"], groups: ["warranty"] },
      Category {
        name: "cars",
        parent: "vehicles",
        attributes: ["doors"],
        groups: ["petrol", "electric"],
      },
      Category { name: "motorbikes", parent: "vehicles", attributes: ["engine_cc"] },
      Category { name: "homes", parent: "all", attributes: ["bedrooms", "postcode"] },
    ],
  }
}

pub fn category_in(tree: Tree, name: Str) -> edit Category {
  tree.categories.first_where(category => category.name == name) else panic("no such category")
}
