// The category tree, as the package's user declares it. Everything refers to everything else by
// name, and may be declared in any order.
part meaning

import ./values { Kind }

pub data Attribute { name: Text, kind: Kind }

// Attributes that a listing has only if it turns the group on. Groups that name the same choice are
// rivals, and a listing can have at most one of them.
pub data Group { name: Text, attributes: List<Text> = [], choice: Text? = none }

// A category also has all the attributes and groups of its ancestors.
pub data Category {
  name: Text,
  parent: Text? = none,
  attributes: List<Text> = [],
  groups: List<Text> = [],
}

pub data Tree {
  attributes: List<Attribute> = [],
  groups: List<Group> = [],
  categories: List<Category> = [],
}

// Attributes, groups and categories each have their own names.
pub type Name = attribute(Text) | group(Text) | category(Text)

Name is Shown {
  fn text(self) -> Text {
    match self {
      :attribute(name) => "attribute '{name}'"
      :group(name) => "group '{name}'"
      :category(name) => "category '{name}'"
    }
  }
}

// `name_taken` has a name that a change's renames would give to two attributes.
pub type TreeError = undeclared(Name) | declared_twice(Name) | own_ancestor(Text) | name_taken(Text)

TreeError is Shown {
  fn text(self) -> Text {
    match self {
      :undeclared(name) => "the tree has no {name}"
      :declared_twice(name) => "{name} is declared twice"
      :own_ancestor(name) => "category '{name}' is its own ancestor"
      :name_taken(name) => "renaming would give two attributes the name '{name}'"
    }
  }
}
