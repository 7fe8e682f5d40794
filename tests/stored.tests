// A layout and a record as callers have stored them. The proofs would pass with another order of
// bits or bytes, but such a change would misread every stored listing.
import sharedslots { History, Layout }

const saved_layout: [u8] = embed "stored-layout.json"
const saved_history: Str = embed "stored-history.json"
const saved_renames: Str = embed "stored-renames.json"

// The tag 0x0102, a price of 0x1234, a padded plate, and bits for the group and the two values.
const car: List<u8> = [0x02, 0x01, 0, 0x34, 0x12, 'A', 'B', 0xff, 0b10, 0b1000_0001]

test "a stored layout reads a stored record" {
  layout = Layout.from_json(saved_layout)
  expect layout.category_of(car) == "cars" and layout.groups_of(car) == ["licensed"]
  expect layout.get(car, layout.attribute("price")) == :integer(0x1234)
  expect layout.get(car, layout.attribute("plate")) == :text("AB")
}

test "a stored layout writes the same bytes as it always has" {
  layout = Layout.from_json(saved_layout)
  var record = layout.new_listing("cars", ["licensed"])
  layout.set(edit record, layout.attribute("price"), :integer(0x1234))
  layout.set(edit record, layout.attribute("plate"), :text("AB"))
  expect record == car
}

// Loading works out each change's flags and tags again, so a release that chose others would refuse
// every stored history.
test "a stored history loads, and is saved as it was" {
  history = History.from_json(saved_history)
  expect (try history.migration_to(2)).affected_categories() == ["cars", "vans"]
  expect history.to_json() == saved_history.trim()
}

// The first "doors" is removed, and then "dors" is renamed to that.
test "a stored history with a rename loads, and is saved as it was" {
  history = History.from_json(saved_renames)
  record = history.update([1, 0, 0, 2, 5, 0b11])
  expect history.layout.get(record, history.layout.attribute("doors")) == :integer(5)
  expect history.to_json() == saved_renames.trim()
}
