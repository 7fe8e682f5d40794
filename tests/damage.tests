// Records in which an attribute is marked as set, though no group that's safely on has it.
import sharedslots { History, Layout, Unconvertible }
import ../src/samples { category_in }
import ./fuels { car_with, fuel_layout, fuel_tree }
import ./helpers { flip_attribute, flip_group, listing_with }

// A petrol car that's marked as having a battery, in the bytes of its engine size.
fn damaged_car(layout: Layout, is_electric_too: Bool) -> List<u8> {
  var car = car_with(layout, "petrol")
  flip_attribute(layout, edit car, "kwh")
  if is_electric_too { flip_group(layout, edit car, "electric") }
  car
}

test "a petrol car's engine size doesn't read as a battery, and its other values still read" {
  layout = fuel_layout()
  is_electric_too = each(false, true)
  car = damaged_car(layout, is_electric_too)
  expect layout.get(car, layout.attribute("kwh")) fails :damaged_value("kwh")
  expect layout.get(car, layout.attribute("price")) == :integer(4500)
  expect layout.get(car, layout.attribute("months")) == :integer(24)
  if is_electric_too {
    expect layout.get(car, layout.attribute("cc")) fails :damaged_value("cc")
  } else {
    expect layout.get(car, layout.attribute("cc")) == :integer(1598)
  }
}

test "a damaged value isn't carried into a category that has room for it" {
  layout = fuel_layout()
  damaged = damaged_car(layout, each(false, true))
  var car = copy damaged
  expect layout.change_category(edit car, "bikes") fails :damaged_value("kwh")
  expect layout.change_category(edit car, "cars", ["electric"]) fails :damaged_value(_)
  expect car == damaged
}

test "a conversion that would give a damaged value room is refused" {
  layout = fuel_layout()
  var tree = fuel_tree(), history = History.new(layout)
  category_in(edit tree, "cars").attributes.push("kwh")
  migration = history.change(tree, :fixed(each(16, 24)))
  car = damaged_car(layout, false)
  expect migration.convert(car) fails :damaged_value("kwh")
  expect history.update(car) fails _

  stored = car_with(layout, "diesel") + car
  var records = copy stored
  expect migration.convert_all(edit records, 16) fails Unconvertible {
    index: 1,
    reason: :damaged_value("kwh"),
  }

  expect records == stored
}

test "a change that drops a damaged value spares the one whose bytes it was in" {
  layout = fuel_layout()
  var car = damaged_car(layout, false), tree = fuel_tree()
  tree.groups[2].attributes = []
  migration = layout.evolve(tree)
  expect migration.convert(car) == car_with(migration.layout, "petrol")
  layout.change_category(edit car, "vans")
  expect car == listing_with(layout, "vans", [], [("price", 4500), ("cc", 1598)])
}
