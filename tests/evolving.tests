import sharedslots { Attribute, Category, Layout, Move, Tree }
import ../src/samples { category_in, classifieds }

// Each category is named for its attributes, which are one letter and one byte each.
fn letters(categories: [Str]) -> Tree {
  Tree {
    attributes: ["a", "b", "c", "d"].map(name => Attribute { name, kind: :uint8 }),
    categories: categories.map(name => Category {
      name,
      attributes: name.char_list().map(c => "{c}"),
    }),
  }
}

test "the same tree in another order moves nothing and affects nobody" {
  var tree = classifieds()
  layout = Layout.new(tree)
  tree.attributes.reverse()
  tree.groups.reverse()
  tree.categories.reverse()
  migration = layout.evolve(tree)
  expect migration.moves == [] and migration.affected_categories() == []
  expect migration.layout.attribute("price") == layout.attribute("price")
}

test "a new category or attribute that fits in the gaps affects nobody" {
  var tree = classifieds()
  layout = Layout.new(tree)
  tree.attributes.push(Attribute { name: "seats", kind: :uint8 })
  tree.categories.push(Category { name: "boats", parent: "all", attributes: ["seats"] })
  category_in(edit tree, "motorbikes").attributes.push("seats")
  migration = layout.evolve(tree)
  expect migration.moves == [] and migration.affected_categories() == []
}

test "when two attributes that shared a byte meet, the one in fewer listings moves" {
  layout = Layout.new(letters(["ac", "b"]))
  migration = layout.evolve(letters(["ac", "b", "ab"]))
  expect migration.moves == [Move { attribute: "b", from: 3, to: 4 }]
  expect migration.affected_categories() == ["b"]
}

test "a flexible record grows to save a move, and a fixed one makes the move" {
  (before, after) = (letters(["ab", "c"]), letters(["bd", "cd"]))
  flexible = Layout.new(before).evolve(after)
  expect flexible.moves == [] and flexible.layout.record_size == 7
  fixed = Layout.new(before, :fixed(6)).evolve(after)
  expect fixed.moves.size == 1 and fixed.layout.record_size == 6
}

test "a record only shrinks if it's asked to" {
  layout = Layout.new(letters(["abcd"]))
  expect layout.evolve(letters(["ad"])).layout.record_size == 8
  expect layout.evolve(letters(["ad"]), :fixed(6)).moves
    == [Move { attribute: "d", from: 6, to: 4 }]
  expect layout.evolve(letters(["ad"]), :fixed(each(0, 5))) fails :does_not_fit(6)
  expect layout.evolve(Tree {}, :fixed(2)) fails :does_not_fit(3)
}

test "a merge has to name a present category and a new one" {
  merges: Map<Text, Text> = Map.of_pairs([each(("x", "b"), ("a", "x"))])
  expect Layout.new(letters(["a"])).evolve(letters(["b"]), merges: merges) fails :undeclared(
    :category("x")
  )
}
