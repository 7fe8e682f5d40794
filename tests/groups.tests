// Which groups a listing has after a change of category or a conversion. It never swaps one for its
// rival unless the caller asks for that.
import sharedslots { Group, History, ListingError, Reached, Refusal, Tree, Unconvertible }
import ../src/samples { category_in }
import ./fuels { car_reading, car_with, fuel_layout, fuel_tree }
import ./helpers { listing_with, read_listing }

fn with_cars_offering(groups: List<Text>) -> Tree {
  var tree = fuel_tree()
  category_in(edit tree, "cars").groups = groups
  tree
}

test "a petrol car only becomes a diesel truck if the caller names diesel" {
  layout = fuel_layout()
  var car = car_with(layout, "petrol")
  expect layout.change_category(edit car, "trucks") fails :needs_group("cc")
  expect car == car_with(layout, "petrol")
  layout.change_category(edit car, "trucks", ["diesel"])
  expect car == listing_with(layout, "trucks", ["diesel"], [("price", 4500), ("cc", 1598)])
}

test "a petrol car whose engine size is cleared becomes a truck with no group" {
  layout = fuel_layout()
  var car = car_with(layout, "petrol")
  layout.clear(edit car, layout.attribute("cc"))
  layout.change_category(edit car, "trucks")
  expect car == listing_with(layout, "trucks", [], [("price", 4500)])
}

test "when petrol is no longer offered, a petrol car is refused until its fuel is chosen" {
  layout = fuel_layout()
  var car = car_with(layout, "petrol"), history = History.new(layout)
  migration = history.change(with_cars_offering(["diesel", "electric", "warranty"]))
  expect migration.convert(car) fails :needs_group("cc")
  expect migration.convert_all(edit car, 16) fails Unconvertible {
    index: 0,
    reason: :needs_group("cc"),
  }

  reached = Reached { version: 1, record: car }
  expect history.update(car) fails Refusal { reason: :needs_group("cc"), reached: some(reached) }
  layout.set_groups(edit car, ["diesel", "warranty"])
  expect history.update(car) == car_with(history.layout, "diesel")
}

test "the rivals of the old tree count, even if the change parts them or removes one" {
  layout = fuel_layout()
  var tree = with_cars_offering(["diesel", "warranty"])
  if each(false, true) { tree.groups[1].choice = none } else { tree.groups.remove(0) }
  expect layout.evolve(tree).convert(car_with(layout, "petrol")) fails :needs_group("cc")
}

test "a van that has no fuel gets the one that trucks offer" {
  layout = fuel_layout()
  values: List<(Str, Int)> = [("price", 7000), ("cc", 1995)]
  var van = listing_with(layout, "vans", [], values)
  layout.change_category(edit van, "trucks")
  expect van == listing_with(layout, "trucks", ["diesel"], values)
}

test "a rival that's new in the change is turned on, unless an old one could be meant" {
  layout = fuel_layout()
  car = car_with(layout, "petrol")
  var tree = with_cars_offering(["gasoline", "electric", "warranty"])
  tree.groups.push(Group { name: "gasoline", attributes: ["cc"], choice: "fuel" })
  migration = layout.evolve(tree)
  expect migration.convert(car) == car_with(migration.layout, "gasoline")

  category_in(edit tree, "cars").groups.push("diesel")
  expect layout.evolve(tree).convert(car) fails :needs_group("cc")
}

test "a car that's moved to its own category takes a named fuel, if that has its engine size" {
  layout = fuel_layout()
  var car = car_with(layout, "petrol")
  expect layout.change_category(edit car, "cars", ["electric"]) fails :needs_group("cc")
  expect "{ListingError.needs_group("cc")}" == "'cc' needs a group that the listing doesn't have"
  layout.change_category(edit car, "cars", ["diesel"])
  expect car == car_with(layout, "diesel")
}

test "a car that lost its petrol in one change can get diesel in a later one" {
  var history = History.new(fuel_layout())
  car = car_with(history.layout, "petrol")
  var tree = with_cars_offering(["diesel", "electric", "warranty"])
  category_in(edit tree, "cars").attributes.push("cc")
  _ = history.change(tree)
  expect read_listing(history.layout, history.update(car)) == car_reading(["warranty"])

  category_in(edit tree, "cars").attributes = ["price"]
  _ = history.change(tree)
  expect read_listing(history.layout, history.update(car)) == car_reading(["diesel", "warranty"])
}

test "when two groups become rivals, only a listing that has both is refused" {
  layout = fuel_layout()
  var tree = fuel_tree()
  tree.groups[3].choice = "fuel"
  migration = layout.evolve(tree)
  reason = ListingError.rival_groups("petrol", "warranty")
  expect migration.convert(car_with(layout, "petrol")) fails reason
  expect "{reason}" == "a listing can't have both 'petrol' and 'warranty'"

  values: List<(Str, Int)> = [("price", 4500), ("cc", 1598)]
  expect migration.convert(listing_with(layout, "cars", ["petrol"], values))
    == listing_with(migration.layout, "cars", ["petrol"], values)
}

test "a group that replaces another is only turned on for a listing with a value in it" {
  layout = fuel_layout()
  var car = car_with(layout, "petrol")
  var tree = with_cars_offering(["petrol", "diesel", "electric", "guarantee"])
  tree.groups[3].name = "guarantee"
  migration = layout.evolve(tree)
  expect read_listing(migration.layout, migration.convert(car))
    == car_reading(["petrol", "guarantee"])

  layout.clear(edit car, layout.attribute("months"))
  expect migration.convert(car)
    == listing_with(migration.layout, "cars", ["petrol"], [("price", 4500), ("cc", 1598)])
}

// This is how the README mends a listing.
test "choosing a refused car's fuel by moving it to its own category keeps its warranty" {
  layout = fuel_layout()
  var car = car_with(layout, "petrol"), history = History.new(layout)
  _ = history.change(with_cars_offering(["diesel", "electric", "warranty"]))
  expect history.update(car) fails Refusal { reason: :needs_group("cc"), .. }
  layout.change_category(edit car, "cars", ["diesel"])
  expect history.update(car) == car_with(history.layout, "diesel")
}
