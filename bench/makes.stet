// Makes up trees that have a group for each make of car, for the scripts that time them.
import ../src/tree { Attribute, Category, Group, Tree }

// The groups are dealt out to `choices` sets of rivals, or have no rivals if that's 0. Each has
// `own` attributes to itself, and all of them have the `common` ones.
pub data Shape { groups: Size = 100, choices: Size = 1, own: Size = 0, common: Size = 0 }

// The category "cars" has a price and offers every group, and its children add nothing.
pub fn Shape.tree(self, children: Size) -> Tree {
  var tree = Tree { attributes: [Attribute { name: "price", kind: :uint32 }] }
  common = declare(edit tree, "common", @common)
  for i in 0..@groups {
    attributes = common + declare(edit tree, "make{i}-", @own)
    choice = if @choices > 0 { some("choice{i % @choices}") } else { none }
    tree.groups.push(Group { name: "make{i}", attributes, choice })
  }

  groups = tree.groups.map(it => it.name)
  tree.categories.push(Category { name: "cars", attributes: ["price"], groups })
  for _ in 0..children { add_child(edit tree) }
  tree
}

fn declare(edit tree: Tree, prefix: Str, count: Size) -> List<Text> {
  names = List.filled_by(count, i => "{prefix}{i}")
  for name in names { tree.attributes.push(Attribute { name, kind: :uint16 }) }
  names
}

pub fn add_child(edit tree: Tree) {
  tree.categories.push(Category { name: "c{tree.categories.size}", parent: "cars" })
}
