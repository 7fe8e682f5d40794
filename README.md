# sharedslots
A Stet package that lets attributes which never occur together share bytes in one fixed-size record. No listing needs both an engine size and a number of bedrooms, so they can have the same offset. You declare a tree of categories, and the package lays out the record. When the tree changes, it moves as few attributes as its search can manage, and converts the listings that are affected.

Add it with `stet add DIR listings/sharedslots`, where DIR is this folder.

```stet
import listings/sharedslots { Attribute, Category, Layout, Tree }

fn main() {
  var tree = Tree {
    attributes: [
      Attribute { name: "price", kind: :uint32 },
      Attribute { name: "engine_cc", kind: :uint16 },
      Attribute { name: "bedrooms", kind: :uint8 },
    ],
    categories: [
      Category { name: "all", attributes: ["price"] },
      Category { name: "cars", parent: "all", attributes: ["engine_cc"] },
      Category { name: "homes", parent: "all", attributes: ["bedrooms"] },
    ],
  }

  var layout = Layout.new(tree)
  engine = layout.attribute("engine_cc")
  var car = layout.new_listing("cars")
  layout.set(edit car, engine, :integer(1598))

  // The engine is in the byte that a home uses for bedrooms, but a car has none.
  Console.print("{layout.get(car, layout.attribute("bedrooms")) is none}")  // true

  // A houseboat has both, so one of them has to move.
  tree.categories.push(Category { name: "houseboats", parent: "homes", attributes: ["engine_cc"] })
  migration = layout.evolve(tree)
  car = migration.convert(car)
  layout = migration.layout
  Console.print("{migration.moves.size}")  // 1
  if layout.get(car, engine) is some(:integer(cc)) { Console.print("{cc}") }  // 1598
}
```

demo/main.stet also uses groups, and draws the record: `stet build demo/main.stet -o tmp/demo && tmp/demo`.

## The tree
- An **attribute** is a `:boolean`, `:uint8`, `:uint16`, `:uint32`, `:int32`, `:int64`, `:float64` or `:text(capacity)`. Any number of categories and groups may name it, and it has one offset in all of them.
- A **category** has its own attributes and groups, and those of its ancestors.
- A **group** is a set of attributes that each listing turns on or leaves off. Groups with the same `choice`, such as petrol and electric, are rivals. A listing has at most one of them, so they can share bytes too.

## Calls
A record is `layout.record_size` plain bytes, which you keep wherever you like. It has a tag of 3 bytes for its category, then the values, and then a bit for each of the category's attributes and groups. Edit it only through the layout.

| Call | What it does |
|-|-|
| `Layout.new(tree, sizing)` | Lays out a record. `sizing` is `:flexible`, the default, or `:fixed(bytes)`. |
| `attribute(name)` | Returns an attribute's id, which stays valid as the layout evolves. |
| `offset_of(id)`, `can_appear_together(a, b)`, `tree()` | Describe the layout. |
| `new_listing(category, groups)` | Returns a record with no values. |
| `get`, `set`, `clear` | Read and write one value. `get` returns none if it's absent. |
| `category_of`, `groups_of`, `set_groups` | Read a listing's category, and read or replace its groups. |
| `change_category(edit record, category, groups)` | Keeps the common values and groups, and clears the rest. |
| `evolve(tree, sizing, merges)` | Returns a migration, with the new `layout`, its `moves` and its `affected_categories()`. `merges` maps a removed or renamed category to the one that gets its listings. |
| `migration.convert(record)` | Returns one listing's new record. |
| `migration.convert_all(edit records)` | Converts records that are stored end to end, in place: all of them, or none. |
| `to_json()`, `Layout.from_json(text)` | Save and load a layout. |

**Save the layout with your records,** and save a new one before you store what it has converted. Offsets and tags depend on a layout's history. A listing that missed a conversion is refused, but one from an unrelated layout, or from another `evolve` of the same one, can be misread.

A flexible record grows whenever that saves a move, and growing means converting every listing. A fixed size with some bytes to spare avoids that. To compact a layout, call `layout.evolve(tree, :fixed(Layout.new(tree).record_size))`. That size always fits, whatever the layout's history, though reaching it may move most of the attributes.

## What's proved
- Reading an attribute that the record's category doesn't have gives none, whatever follows the tag.
- Storing a value writes only the bytes of its own slot.
- A `set`, `set_groups`, `change_category` or `convert_all` that's refused changes nothing.
- `evolve` refuses a fixed size for lack of room only if it's smaller than the size that the tree gets afresh. The size that the refusal names is larger than the fixed one, and no larger than the fresh one.

## What's checked at run time
Every layout that's made, evolved or loaded is checked for attributes that can appear together and share a byte, and for a category that has a bit for an attribute from outside. It's proved that no layout escapes those checks, and the first proof above rests on the second of them.

`evolve` also checks that the search's offsets fit in the record, and panics if they don't. That they always do is only tested.

## What's only tested
These are compared with a plain model on random trees, edits and changes:
- Which attributes a category inherits, and which can appear together. The proofs and checks take both as given.
- Values read back, and setting one, with its bit, changes no other.
- A change of category or a conversion keeps the common values and clears the rest.
- A listing that missed its conversion is refused, and none is converted twice.

On random histories of trees that are hard to pack, it's tested that compacting succeeds and keeps every value, and that the size which a refusal names is then accepted.

The smallest record and the fewest moves are both NP-hard, so the searches are heuristic, with a fixed seed and a limit on their steps. They match an exhaustive search on several hundred tiny graphs, but they may miss the best answer, above all in a fixed record that's nearly full.

## Speed
bench/main.stet has a million listings, in 517 categories with 702 attributes. Side by side those attributes would take 2,997 bytes, and the record takes 203. These times are for one core.

| Job | Time |
|-|-|
| Laying out the tree | 0.5 s |
| Evolving the layout | 10 to 20 ms with bytes to spare, and up to 3 s without |
| Reading or setting one attribute of every listing | 30 to 50 ms |
| Changing every listing's category | 0.6 s |
| Converting every listing | 0.1 to 0.2 s |
