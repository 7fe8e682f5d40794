import random
import ./model
import ./samples { classifieds, random_tree }

fn neighbors_of(name: Str) -> List<Text> {
  schema = Schema.new(classifieds())
  Graph.of(schema).neighbors[schema.attribute_id(name)].map(id => schema.attributes[id].name)
}

test "an attribute doesn't meet those of other branches, or of a rival group" {
  expect neighbors_of("bedrooms") == ["price", "postcode"]
  expect neighbors_of("battery_kwh") == ["price", "mileage", "doors", "warranty_months"]
}

test "two attributes are neighbors exactly when some listing can have both" (seed: u64) {
  var rng = random.new(seed)
  tree = random_tree(edit rng)
  graph = Graph.of(Schema.new(tree))
  listings = model.possible_listings(tree)
  for i, a in tree.attributes {
    for j, b in tree.attributes {
      can_meet = i != j and listings.any(names => names.has(a.name) and names.has(b.name))
      expect graph.neighbors[i].has(j) == can_meet
    }
  }
}
