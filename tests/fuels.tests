// A site whose cars have rival fuels, which several files of tests share.
import sharedslots { Attribute, Category, Group, Layout, Tree, Value }
import ../src/model { Listing }
import ./helpers { listing_with }

pub fn fuel_tree() -> Tree {
  Tree {
    attributes: [
      Attribute { name: "price", kind: :uint32 },
      Attribute { name: "cc", kind: :uint16 },
      Attribute { name: "kwh", kind: :uint16 },
      Attribute { name: "months", kind: :uint8 },
    ],
    groups: [
      Group { name: "petrol", attributes: ["cc"], choice: "fuel" },
      Group { name: "diesel", attributes: ["cc"], choice: "fuel" },
      Group { name: "electric", attributes: ["kwh"], choice: "fuel" },
      Group { name: "warranty", attributes: ["months"] },
    ],
    categories: [
      Category {
        name: "cars",
        attributes: ["price"],
        groups: ["petrol", "diesel", "electric", "warranty"],
      },
      Category { name: "trucks", attributes: ["price"], groups: ["diesel"] },
      Category { name: "vans", attributes: ["price", "cc"] },
      Category { name: "bikes", attributes: ["price", "kwh"] },
    ],
  }
}

pub fn fuel_layout() -> Layout { Layout.new(fuel_tree(), :fixed(16)) }

pub fn car_with(layout: Layout, fuel: Str) -> List<u8> {
  listing_with(layout, "cars", [fuel, "warranty"], [("price", 4500), ("cc", 1598), ("months", 24)])
}

// What that car reads as, with these groups on.
pub fn car_reading(groups: [Text]) -> Listing {
  numbers = [("price", 4500), ("cc", 1598), ("months", 24)]
  values = Map<Text, Text>.of_pairs(numbers.map(((name, n)) => (name, "{Value.integer(n)}")))
  Listing { category: "cars", groups: Set.of(groups), values }
}
