import random
import sharedslots { Attribute, Category, Layout, LayoutError, Move, Tree }
import ../src/model { Listing }
import ../src/samples { category_in, classifieds, mutate, random_tree }
import ./helpers { random_listing, random_sizing, read_listing }

// Each category is named for its attributes, which are one letter and one byte each.
fn letters(categories: [Str]) -> Tree {
  Tree {
    attributes: ["a", "b", "c", "d"].map(name => Attribute { name, kind: :uint8 }),
    categories: categories.map(name => Category {
      name,
      attributes: name.char_list().map(c => "{c}"),
    }),
  }
}

test "the same tree in another order moves nothing and affects nobody" {
  var tree = classifieds()
  layout = Layout.new(tree)
  tree.attributes.reverse()
  tree.groups.reverse()
  tree.categories.reverse()
  migration = layout.evolve(tree)
  expect migration.moves == [] and migration.affected_categories() == []
  expect migration.layout.attribute("price") == layout.attribute("price")
}

test "a new category or attribute that fits in the gaps affects nobody" {
  var tree = classifieds()
  layout = Layout.new(tree)
  tree.attributes.push(Attribute { name: "seats", kind: :uint8 })
  tree.categories.push(Category { name: "boats", parent: "all", attributes: ["seats"] })
  category_in(edit tree, "motorbikes").attributes.push("seats")
  migration = layout.evolve(tree)
  expect migration.moves == [] and migration.affected_categories() == []
}

test "when two attributes that shared a byte meet, the one in fewer listings moves" {
  layout = Layout.new(letters(["ac", "b"]))
  migration = layout.evolve(letters(["ac", "b", "ab"]))
  expect migration.moves == [Move { attribute: "b", from: 3, to: 4 }]
  expect migration.affected_categories() == ["b"]
}

test "a flexible record grows to save a move, and a fixed one makes the move" {
  (before, after) = (letters(["ab", "c"]), letters(["bd", "cd"]))
  flexible = Layout.new(before).evolve(after)
  expect flexible.moves == [] and flexible.layout.record_size == 7
  fixed = Layout.new(before, :fixed(6)).evolve(after)
  expect fixed.moves.size == 1 and fixed.layout.record_size == 6
}

test "a record only shrinks if it's asked to" {
  layout = Layout.new(letters(["abcd"]))
  expect layout.evolve(letters(["ad"])).layout.record_size == 8
  expect layout.evolve(letters(["ad"]), :fixed(6)).moves
    == [Move { attribute: "d", from: 6, to: 4 }]
  expect layout.evolve(letters(["ad"]), :fixed(each(0, 5))) fails :does_not_fit(6)
  expect layout.evolve(Tree {}, :fixed(2)) fails :does_not_fit(3)
}

test "a merge has to name a present category and a new one" {
  merges: Map<Text, Text> = Map.of_pairs([each(("x", "b"), ("a", "x"))])
  expect Layout.new(letters(["a"])).evolve(letters(["b"]), merges: merges) fails :undeclared(
    :category("x")
  )
}

// Where the values have to end. The model counts a bit for each attribute and group of a category.
fn flags_start(layout: Layout) -> Int {
  tree = layout.tree()
  counts = tree.categories.map(category => {
    offered = model.offered_groups(tree, category.name)
    model.attributes_with(tree, category.name, offered).size + offered.size
  })

  layout.record_size - (counts.max() else 0).ceil_div(8)
}

// Whether the attribute could be at this offset, with all the others where they are.
fn has_room_at(layout: Layout, name: Str, start: Size) -> Bool {
  tree = layout.tree()
  widths = Map.of(tree.attributes, it => (it.name, it.kind.width()))
  end = start + widths[name]
  end <= flags_start(layout) and model.possible_listings(tree).all(names => {
    not names.has(name) or names.all(other => {
      offset = layout.offset_of(layout.attribute(other)) else panic("it has no offset")
      other == name or end <= offset or offset + widths[other] <= start
    })
  })
}

test "every move is reported, and nothing moves from a place that's still free" (seed: u64) {
  var rng = random.new(seed)
  var tree = random_tree(edit rng)
  var layout = Layout.new(tree)
  for _ in 0..6 {
    for _ in 0..rng.between(1, 3) { mutate(edit tree, edit rng) }
    sizing = random_sizing(edit rng, tree, 0.5, [:bytes(0), :bytes(1), :bytes(2)])
    migration = layout.evolve(tree, sizing)
    after = migration.layout
    moves = layout.tree().attributes.filter_map(it => {
      from = try layout.offset_of(layout.attribute(it.name))
      to = try after.offset_of(layout.attribute(it.name))
      if from == to { none } else { Move { attribute: it.name, from, to } }
    })

    expect migration.moves.sorted_by(it => it.attribute) == moves.sorted_by(it => it.attribute)
    for move in moves { expect not has_room_at(after, move.attribute, move.from) }
    layout = after
  }
}

test "a listing that's never converted is refused or reads as it did, across saves" (seed: u64) {
  var rng = random.new(seed)
  var tree = random_tree(edit rng)
  var layout = Layout.new(tree, :fixed(200)), stale = List<(List<u8>, Listing)>()
  for _ in 0..10 {
    record = random_listing(edit rng, layout)
    stale.push((record, read_listing(layout, record)))
    mutate(edit tree, edit rng)
    layout = Layout.from_json(layout.evolve(tree).layout.to_json())
    for (bytes, listing) in stale {
      if (layout.category_of(bytes) catch _ { none }) is not none {
        expect read_listing(layout, bytes) == listing
      }
    }
  }
}

test "the tag of a removed category isn't used again after a save" {
  both = Tree { categories: [Category { name: "cars" }, Category { name: "boats" }] }
  layout = Layout.new(both)
  boat = layout.new_listing("boats")
  saved = layout.evolve(Tree { categories: [Category { name: "cars" }] }).layout.to_json()
  expect Layout.from_json(saved).evolve(both).layout.category_of(boat) fails :unknown_tag
}

test "a layout uses its last tag, and then refuses a change that needs another" {
  one = Tree { categories: [Category { name: "cars" }] }
  saved = Layout.new(one).to_json().replace(`"last_tag":1`, `"last_tag":16777214`)
  two = Tree { categories: one.categories + [Category { name: "boats" }] }
  layout = Layout.from_json(saved).evolve(two).layout
  expect layout.new_listing("boats") == [0xff, 0xff, 0xff]
  expect layout.evolve(two).affected_categories() == []
  three = Tree { categories: two.categories + [Category { name: "homes" }] }
  expect layout.evolve(three) fails LayoutError.out_of_tags
}
