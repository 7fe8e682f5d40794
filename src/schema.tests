import ./samples { category_in, classifieds }
import ./tree { Category }

fn Schema.names(self, ids: BitSet) -> List<Text> { ids.list().map(id => @attributes[id].name) }

test "a category inherits attributes and groups, whichever is declared first" {
  var tree = classifieds()
  if each(false, true) { tree.categories.reverse() }
  schema = Schema.new(tree)
  cars = schema.scopes[schema.category_id("cars")]
  expect schema.names(cars.core) == ["price", "mileage", "doors"]
  expect cars.groups.map(id => schema.groups[id].name) == ["warranty", "petrol", "electric"]
  expect schema.names(cars.attributes)
    == ["price", "mileage", "engine_cc", "battery_kwh", "doors", "warranty_months"]
}

test "a name that isn't declared is refused" {
  expect Schema.new(Tree { ..classifieds(), attributes: [] }) fails :undeclared(
    :attribute("engine_cc")
  )
  expect Schema.new(Tree { ..classifieds(), groups: [] }) fails :undeclared(:group("warranty"))
  expect Schema.new(Tree { categories: [Category { name: "a", parent: "b" }] }) fails :undeclared(
    :category("b")
  )
}

test "a name that's declared twice is refused" {
  tree = classifieds()
  expect Schema.new(Tree {
    ..tree,
    attributes: tree.attributes + tree.attributes,
  }) fails :declared_twice(:attribute("price"))

  expect Schema.new(Tree { ..tree, groups: tree.groups + tree.groups }) fails :declared_twice(
    :group("petrol")
  )
  expect Schema.new(Tree {
    ..tree,
    categories: tree.categories + tree.categories,
  }) fails :declared_twice(:category("all"))
}

test "a loop of parents is refused" {
  var tree = classifieds()
  category_in(edit tree, "vehicles").parent = each("vehicles", "cars")
  expect Schema.new(tree) fails :own_ancestor("vehicles")
}

test "an attribute keeps its id in later trees, and needs no room once it's removed" {
  first = Schema.new(classifieds())
  tree = Tree {
    attributes: [
      Attribute { name: "berths", kind: :uint8 },
      Attribute { name: "doors", kind: :int64 },
    ],
    categories: [Category { name: "boats", attributes: ["berths", "doors"] }],
  }

  second = Schema.new(tree, first.attributes)
  expect second.attribute_id("doors") == first.attribute_id("doors")
  expect second.attribute_id("price") fails :undeclared(_)
  expect second.widths() == [0, 0, 0, 0, 8, 0, 0, 0, 1]
}
