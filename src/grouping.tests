import ./tree { Attribute, Category, Group, Tree }

test "groups that are too tangled to settle end the search, and none is turned on" {
  // There's one value more than there are choices, and a group for each value in each choice.
  choice_count = 12
  var tree = Tree {}
  for value in 0..=choice_count {
    name = "a{value}"
    tree.attributes.push(Attribute { name, kind: :uint8 })
    for choice in 0..choice_count {
      tree.groups.push(Group { name: "{name}-{choice}", attributes: [name], choice: "{choice}" })
    }
  }

  tree.categories.push(Category { name: "all", groups: tree.groups.map(group => group.name) })
  schema = Schema.new(tree)
  scope = schema.scopes[0]
  expect needed_groups(schema, scope, [], scope.attributes.list()) == []
}
