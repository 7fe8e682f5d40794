import sharedslots { Attribute, Category, Group, History, Reached, Refusal }
import ./fuels { car_with, fuel_layout, fuel_tree }
import ./helpers { listing_with, zeros }
import ./site {
  Saving, current_listings, four_versions, layout_in, stored_listings, stored_under,
  with_narrowed_mileage,
}

fn refusal_of(history: History, record: [u8]) -> Refusal? {
  _ = history.update(record) catch refusal { return refusal }
  none
}

test "a value that one change cleared doesn't come back, and a later one is kept" {
  history = four_versions(each(Saving.all))
  (stored, current) = (stored_listings(history), current_listings(history))
  expect history.version_of(stored.old_car) == 1 and history.version_of(stored.newer_car) == 3
  expect history.update(stored.old_car) == current.old_car
  expect history.update(stored.newer_car) == current.newer_car
  for car in [current.old_car, current.newer_car] {
    expect car.size == 24 and history.version_of(car) == 4 and history.update(car) == car
  }
}

test "a category that reuses a removed name doesn't get the old one's listings" {
  history = four_versions(each(Saving.all))
  (stored, current) = (stored_listings(history), current_listings(history))
  expect history.version_of(stored.van) == 2 and history.update(stored.van) == current.van
  expect history.version_of(stored.home) == 3 and history.update(stored.home) == current.home
}

test "merges follow one another" {
  saving = each(Saving.all)
  var history = four_versions(saving)
  var tree = history.layout.tree()
  tree.categories[0].name = "motors"
  saving.change(edit history, tree, merges: Map.of_pairs([("cars", "motors")]))
  expect history.update(stored_listings(history).van)
    == stored_under(history, 5, "motors", [("price", 7000), ("mileage", 60_000)])
}

test "a blank of any version's size becomes a current blank" {
  history = four_versions(each(Saving.all))
  expect history.update(zeros(16)) == zeros(24) and history.version_of(zeros(16)) == 3
  expect history.update(zeros(24)) == zeros(24) and history.version_of(zeros(24)) == 4
}

test "a record that no version accepts is refused" {
  history = four_versions(each(Saving.all))
  car = stored_listings(history).old_car
  for record in [zeros(0), zeros(20), copy car[..2]] {
    expect history.update(record) fails Refusal { reason: :wrong_size, reached: none }
    expect history.version_of(record) fails :wrong_size
  }

  // The second has one version's tag, and another's size.
  for record in [zeros(3) + car[3..], car + zeros(8)] {
    expect history.update(record) fails Refusal { reason: :unknown_tag, reached: none }
    expect history.version_of(record) fails :unknown_tag
  }
}

test "a value that didn't fit one version stops its listing there, until it's cleared" {
  history = with_narrowed_mileage(each(Saving.all))
  stored = stored_listings(history)
  expect history.update(stored.van) == current_listings(history).van

  refusal = try refusal_of(history, stored.old_car)
  var record = stored_under(history, 4, "cars", [("price", 4500), ("mileage", 82_000)])
  expect refusal.reason == :cannot_hold("mileage")
  expect refusal.reached == Reached { version: 4, record }
  expect "{refusal}".starts_with("the listing can't get past version 4: the value is")

  layout_in(history, 4).clear(edit record, history.layout.attribute("mileage"))
  expect history.update(record) == stored_under(history, 6, "cars", [("price", 4500)])
}

test "a refusal lets the caller choose between groups" {
  saving = each(Saving.all)
  var history = four_versions(saving)
  var tree = history.layout.tree()
  tree.groups =
    ["petrol", "diesel"].map(name => Group { name, attributes: ["mileage"], choice: "fuel" })
  tree.categories[0].groups = ["petrol", "diesel"]
  saving.change(edit history, tree)
  tree.categories[0].attributes = ["price", "doors"]
  saving.change(edit history, tree)
  stored = stored_listings(history)
  expect history.update(stored.newer_car)
    == stored_under(history, 6, "cars", [("price", 900), ("doors", 3)])

  refusal = try refusal_of(history, stored.old_car)
  var reached = try refusal.reached
  expect refusal.reason == :needs_group("mileage") and reached.version == 5
  layout_in(history, 5).set_groups(edit reached.record, ["diesel"])
  expect history.update(reached.record)
    == listing_with(history.layout, "cars", ["diesel"], [("price", 4500), ("mileage", 82_000)])
}

fn add_category(saving: Saving, edit history: History, name: Str, attribute: Str) {
  var tree = history.layout.tree()
  tree.attributes.push(Attribute { name: attribute, kind: :uint16 })
  tree.categories.push(Category { name, attributes: ["price", attribute] })
  saving.change(edit history, tree)
}

test "a boat from a change that was rolled back never reads as a job" {
  saving = each(Saving.all)
  var history = four_versions(saving)
  add_category(saving, edit history, "boats", "length")
  boat = stored_under(history, 5, "boats", [("length", 12)])
  saving.change(edit history, layout_in(history, 4).tree())
  add_category(saving, edit history, "jobs", "salary")
  expect refusal_of(history, boat)
    == Refusal { reason: :category_removed("boats"), reached: Reached { version: 5, record: boat } }
  expect history.layout.category_of(boat) fails :unknown_tag
}

test "changing straight back doesn't save the listings of a category that was removed" {
  var history = History.new(fuel_layout()), tree = fuel_tree()
  car = car_with(history.layout, "petrol")
  tree.categories.retain(it => it.name != "cars")
  _ = history.change(tree)
  _ = history.change(fuel_tree())
  refusal = try refusal_of(history, car)
  expect refusal.reached == Reached { version: 1, record: car }
  expect "{refusal.reason}" == "category 'cars' was removed, and not merged into another"
}
