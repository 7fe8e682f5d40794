// A small classifieds site: it lays out its categories, moves a listing, and then starts to sell
// houseboats, which have both an engine and bedrooms.
import sharedslots { Attribute, Category, Group, Layout, Tree, Value }

fn first_tree() -> Tree {
  Tree {
    attributes: [
      Attribute { name: "price", kind: :uint32 },
      Attribute { name: "mileage", kind: :uint32 },
      Attribute { name: "engine_cc", kind: :uint16 },
      Attribute { name: "battery_kwh", kind: :uint16 },
      Attribute { name: "district", kind: :text(4) },
      Attribute { name: "bedrooms", kind: :uint8 },
    ],
    groups: [
      Group { name: "petrol", attributes: ["engine_cc"], choice: "power" },
      Group { name: "electric", attributes: ["battery_kwh"], choice: "power" },
    ],
    categories: [
      Category { name: "all", attributes: ["price"] },
      Category {
        name: "cars",
        parent: "all",
        attributes: ["mileage"],
        groups: ["petrol", "electric"],
      },
      Category { name: "homes", parent: "all", attributes: ["district", "bedrooms"] },
    ],
  }
}

fn main() {
  var tree = first_tree()
  var layout = Layout.new(tree, :fixed(16))
  print_map(layout)

  price = layout.attribute("price")
  var car = layout.new_listing("cars", ["petrol"])
  layout.set(edit car, price, :integer(4500))
  layout.set(edit car, layout.attribute("mileage"), :integer(82_000))
  layout.set(edit car, layout.attribute("engine_cc"), :integer(1598))
  var home = layout.new_listing("homes")
  layout.set(edit home, price, :integer(310_000))
  layout.set(edit home, layout.attribute("district"), :text("SE15"))
  layout.set(edit home, layout.attribute("bedrooms"), :integer(2))
  var records = car + home
  print_listings(layout, records)

  Console.print("\nAdding houseboats:")
  tree.categories.push(Category { name: "houseboats", parent: "homes", groups: ["petrol"] })
  migration = layout.evolve(tree)
  for move in migration.moves {
    Console.print("{move.attribute} moves from byte {move.from} to {move.to}")
  }

  converted = migration.convert_all(edit records, layout.record_size)
  Console.print("{converted} of 2 listings had to be converted")
  layout = migration.layout
  print_map(layout)
  print_listings(layout, records)

  Console.print("\nThe car turns out to be a houseboat:")
  layout.change_category(edit records[..layout.record_size], "houseboats")
  print_listings(layout, records)
}

// Draws the bytes that each attribute takes.
fn print_map(layout: Layout) {
  for attribute in layout.tree().attributes {
    offset = layout.offset_of(layout.attribute(attribute.name)) else continue
    bytes = ".".repeat(offset) + "#".repeat(attribute.kind.width())
    Console.print("  {bytes.pad_end(layout.record_size, '.')} {attribute.name}")
  }
}

fn print_listings(layout: Layout, records: [u8]) {
  attributes = layout.tree().attributes
  for record in records.chunks(layout.record_size) {
    category = layout.category_of(record) else continue
    values = attributes.filter_map(
      it => "{it.name}={describe(try layout.get(record, layout.attribute(it.name)))}"
    )
    Console.print("{category}: {values.join(" ")}")
  }
}

fn describe(value: Value) -> Text {
  match value {
    :boolean(is_true) => "{is_true}"
    :integer(n) => "{n}"
    :float(x) => "{x}"
    :text(text) => text
  }
}
