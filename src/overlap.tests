import random
import ./model
import ./samples { random_tree }

test "one shared byte is refused exactly when a listing can have both attributes" (seed: u64) {
  var rng = random.new(seed)
  tree = random_tree(edit rng)
  schema = Schema.new(tree)
  listings = model.possible_listings(tree)
  apart = List.filled_by(tree.attributes.size, i => Slot {
    offset: 100 * i,
    kind: tree.attributes[i].kind,
  })

  for i, a in tree.attributes {
    for j, b in tree.attributes {
      if i == j { continue }
      var slots = copy apart
      slots[j].offset = slots[i].end()
      expect is_overlap_free(schema, slots)
      slots[j].offset -= 1
      expect is_overlap_free(schema, slots)
        != listings.any(names => names.has(a.name) and names.has(b.name))
    }
  }
}
