import random
import sharedslots { Attribute, Layout, Value }
import ../src/samples { category_in, classifieds }
import ./helpers { listing_with, zeros }

test "a value is absent until it's set, and after it's cleared, and zero is a value" {
  layout = Layout.new(classifieds())
  bedrooms = layout.attribute("bedrooms")
  var home = layout.new_listing("homes")
  expect layout.category_of(home) == "homes" and layout.get(home, bedrooms) is none
  count = each(0, 3)
  layout.set(edit home, bedrooms, :integer(count))
  expect layout.get(home, bedrooms) == :integer(count)
  layout.clear(edit home, bedrooms)
  expect home == layout.new_listing("homes")
}

test "a home has no vehicle's attributes, whatever follows its tag" (seed: u64) {
  layout = Layout.new(classifieds())
  var rng = random.new(seed)
  junk = layout.new_listing("homes")[..3] + rng.bytes(layout.record_size - 3)
  var home = copy junk
  for name in ["mileage", "engine_cc", "battery_kwh", "doors", "warranty_months"] {
    attribute = layout.attribute(name)
    expect layout.get(home, attribute) is none
    expect layout.set(edit home, attribute, :integer(1)) fails :not_in_category(_)
    layout.clear(edit home, attribute)
    expect home == junk
  }
}

test "a group's attributes come and go with it" {
  layout = Layout.new(classifieds())
  (engine, battery) = (layout.attribute("engine_cc"), layout.attribute("battery_kwh"))
  expect layout.offset_of(engine) == layout.offset_of(battery)
  var car = layout.new_listing("cars", ["warranty", "petrol"])
  layout.set(edit car, engine, :integer(1600))
  expect layout.groups_of(car) == ["petrol", "warranty"] and layout.get(car, battery) is none
  expect layout.set(edit car, battery, :integer(60)) fails :needs_group("battery_kwh")
  layout.clear(edit car, battery)
  layout.set_groups(edit car, ["petrol"])
  expect layout.get(car, engine) == :integer(1600)

  layout.set_groups(edit car, ["electric"])
  expect car == layout.new_listing("cars", ["electric"])
}

test "groups that a listing can't have are refused" {
  layout = Layout.new(classifieds())
  expect layout.new_listing("cars", ["petrol", "electric"]) fails :rival_groups(
    "petrol",
    "electric",
  )
  expect layout.new_listing("homes", ["petrol"]) fails :group_not_offered("petrol", "homes")
  expect layout.new_listing("cars", ["steam"]) fails :undeclared(:group("steam"))
}

test "a value that doesn't fit is refused" {
  layout = Layout.new(classifieds())
  var home = layout.new_listing("homes")
  value = each(Value.integer(256), Value.integer(-1), Value.float(1.0), Value.text("SW1A 1AA"))
  attribute = layout.attribute(each("bedrooms", "postcode"))
  expect layout.set(edit home, attribute, value) fails :cannot_hold(_)
  expect home == layout.new_listing("homes")
}

test "a record of zeros holds no listing" {
  layout = Layout.new(classifieds())
  price = layout.attribute("price")
  var record = zeros(layout.record_size)
  expect layout.category_of(record) is none and layout.get(record, price) is none
  expect layout.set(edit record, price, :integer(1)) fails :blank_record
}

test "a listing whose tag has been wiped is refused, and doesn't pass for a blank" {
  layout = Layout.new(classifieds())
  price = layout.attribute("price")
  var record = listing_with(layout, "all", [], [("price", 9)])
  record[..3].fill(0)
  expect layout.category_of(record) fails :unknown_tag
  expect layout.get(record, price) fails :unknown_tag
  expect layout.groups_of(record) fails :unknown_tag
  expect layout.clear(edit record, price) fails :unknown_tag
  expect layout.set(edit record, price, :integer(1)) fails :unknown_tag
  expect layout.evolve(classifieds()).convert(record) fails :unknown_tag
}

test "bytes that aren't a listing are refused" {
  layout = Layout.new(classifieds())
  postcode = layout.attribute("postcode")
  var home = layout.new_listing("homes")
  layout.set(edit home, postcode, :text("N1 9GU"))
  expect layout.get(home[..each(0, 16)], postcode) fails :wrong_size
  home[layout.offset_of(postcode) else panic("it has no offset")] = 0x80
  expect layout.get(home, postcode) fails :damaged_value("postcode")
  home[2] = 1
  expect layout.get(home, postcode) fails :unknown_tag
}

test "an attribute that only a later layout has is absent, and can't be set" {
  var tree = classifieds()
  layout = Layout.new(tree)
  tree.attributes.push(Attribute { name: "seats", kind: :uint8 })
  category_in(edit tree, "cars").attributes.push("seats")
  seats = layout.evolve(tree).layout.attribute("seats")
  var car = layout.new_listing("cars")
  expect layout.get(car, seats) is none and layout.offset_of(seats) is none
  expect not layout.can_appear_together(layout.attribute("price"), seats)
  expect layout.set(edit car, seats, :integer(5)) fails :unknown_attribute
  layout.clear(edit car, seats)
  expect car == layout.new_listing("cars")
}
