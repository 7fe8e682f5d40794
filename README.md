# sharedslots
This Stet package stores the listings of a classifieds site as small records of one size. A site may have hundreds of attributes, but no listing needs both an engine size and a number of bedrooms, so those two can share bytes. You declare a tree of categories, and the package lays out the record. When the tree changes, it moves as few attributes as its search can manage, and brings your stored listings up to date.

Add it with `stet add DIR listings/sharedslots`, where DIR is this folder.

## An example
This program declares a tree, stores two listings, changes the tree and brings the listings up to date.

```stet
import listings/sharedslots { Attribute, Category, History, Layout, Tree }

fn main() {
  // Declare a tree. Cars and homes both inherit a price.
  var tree = Tree {
    attributes: [
      Attribute { name: "price", kind: :uint32 },
      Attribute { name: "engine_cc", kind: :uint16 },
      Attribute { name: "bedrooms", kind: :uint8 },
    ],
    categories: [
      Category { name: "all", attributes: ["price"] },
      Category { name: "cars", parent: "all", attributes: ["engine_cc"] },
      Category { name: "homes", parent: "all", attributes: ["bedrooms"] },
    ],
  }

  var history = History.new(Layout.new(tree))

  // Store two listings end to end, and keep their record size with them.
  layout = history.layout
  var car = layout.new_listing("cars"), home = layout.new_listing("homes")
  layout.set(edit car, layout.attribute("engine_cc"), :integer(1598))
  layout.set(edit home, layout.attribute("bedrooms"), :integer(3))
  var store = car + home, stored_size = layout.record_size
  print_listings(layout, store)

  // Change the tree. A houseboat has an engine and bedrooms, so they can't share a byte any more.
  tree.categories.push(Category { name: "houseboats", parent: "homes", attributes: ["engine_cc"] })
  for move in history.change(tree).moves {
    Console.print("{move.attribute} moves from byte {move.from} to {move.to}")
  }

  // Bring the listings up to date.
  _ = history.update_all(edit store, stored_size)
  stored_size = history.layout.record_size
  print_listings(history.layout, store)
}

fn print_listings(layout: Layout, store: [u8]) {
  for record in store.chunks(layout.record_size) {
    category = layout.category_of(record) else continue
    for name in ["engine_cc", "bedrooms"] {
      if layout.get(record, layout.attribute(name)) is some(:integer(n)) {
        Console.print("{category}: {name} is {n}, in a record of {record.size} bytes")
      }
    }
  }
}
```

It prints this:

```text
cars: engine_cc is 1598, in a record of 10 bytes
homes: bedrooms is 3, in a record of 10 bytes
engine_cc moves from byte 7 to 8
cars: engine_cc is 1598, in a record of 11 bytes
homes: bedrooms is 3, in a record of 11 bytes
```

demo/main.stet also uses groups, and draws the record. Run it with `stet run demo/main.stet`.

## Declaring a tree
- An **attribute** is a `:boolean`, `:uint8`, `:uint16`, `:uint32`, `:int32`, `:int64`, `:float64` or `:text(capacity)`, whose capacity is in bytes and at most 16 MiB. Any number of categories and groups may name it, and it has one offset in all of them.
- A **category** has its own attributes and groups, and those of its ancestors. A tree may have several roots, and a listing may be in any category.
- A **group** is a set of attributes that each listing turns on or leaves off. Groups with the same `choice`, such as petrol and electric, are **rivals**. A listing has at most one of them, so they can share bytes too.

`Layout.new(tree)` makes the record as small as it can, and `Layout.new(tree, :fixed(bytes))` gives it an exact size. You can inspect a layout with `offset_of(id)`, `can_appear_together(a, b)` and `tree()`.

## Storing listings
A record is `layout.record_size` plain bytes, which you keep wherever you like and edit only through the layout. It holds a tag of 3 bytes for its category, the values, and a bit for each of the category's attributes and groups. A record of zeros is a **blank**, which holds no listing and stays blank when it's converted. A **store** is records of one size that lie end to end.

- `attribute(name)` returns an id, which stays valid as the tree changes.
- `new_listing(category, groups)` returns a record with no values.
- `get`, `set` and `clear` read and write one value. `get` returns none, and not 0, for a value that isn't set or is outside the category.
- `category_of` and `groups_of` describe a listing. `set_groups` replaces all its groups, and clears the values that are left without one.
- `change_category(edit record, category, groups)` keeps the common values and groups, and clears the rest. It turns on the groups that you name in place of their rivals, and any that the kept values can't do without.

## Changing the tree
A **history** keeps every version of a layout, so each listing can wait until you next meet it, even in an old backup. Read and edit current listings with `history.layout`.

`history.change(tree, sizing, merges, renames)` adds a version. It returns a migration, which lists its `moves` and its `affected_categories()`. Things are matched by name, so a new name is a new thing, and the values of a removed attribute are cleared. The optional arguments say otherwise:
- `merges` maps a removed or renamed category to the one that gets its listings. Groups can't be renamed.
- `renames` maps an attribute's old name to its new one, as in `Map.of_pairs([("milage", "mileage")])`. It keeps its id and its values, and earlier versions keep its old name. Renames happen at once, so attributes can swap names. One is refused if the old tree lacks its old name or the new tree its new one, or if two attributes would get one name. So to replace one attribute with another, remove it in one change and rename in the next.
- `sizing` is `:flexible` or `:fixed(bytes)`, and stays in force for later changes. A flexible record never shrinks. It grows whenever that saves a move, which means converting every listing. A fixed one takes more moves instead, or refuses the change, so give it some bytes to spare. To compact a layout, use `:fixed(Layout.new(tree).record_size)`, which always fits but may move most attributes.

## Bringing listings up to date
`history.update(record)` returns one record in the current version. `history.update_all(edit store, stored_size)` updates all of a store or none of it, and needs memory for a second copy.

A listing is refused if its category was removed without a merge, a value doesn't fit its new kind, or its groups have become rivals. An update or a change of category is also refused if a value would need a guess between groups, two rivals at once, or a swap such as diesel for petrol. The old tree says which swaps count, so a group that's new in the change is still turned on.

A `Refusal` has the `reason`, and the version and record that the listing `reached`. `update_all` fails with `:refused`, which has each refusal and its position. Mend the record with that version's layout, and try again. You can clear the value, or choose a group if the reason is `:needs_group`:

```stet
// Turns on the groups that the listing's owner has chosen, and keeps its others.
fn update_with_groups(history: History, stored: [u8], groups: [Str]) -> List<u8> {
  history.update(stored) catch refusal {
    var reached = copy refusal.reached else fail refusal
    layout = history.layout_of(reached.version) else panic("a refusal names one of its versions")
    category = copy layout.category_of(reached.record) else fail refusal
    layout.change_category(edit reached.record, category, groups)
    history.update(reached.record)
  }
}
```

That version has to offer the group. So to move an attribute into several groups, offer them in one change, and take the attribute out of the category in the next.

Save a history with `to_json()`, and load it with `History.from_json(text)`. Its `oldest_version`, `current_version()`, `layout_of(version)`, `migration_to(version)` and `version_of(record)` describe its versions, and `forget_before(version)` drops those before the one that you give.

You can also do without a history. `layout.evolve` takes the same arguments as `change`, and returns a migration with the new `layout`. Its `convert` and `convert_all` take listings through that one change. A layout has its own `to_json()` and `Layout.from_json(text)`.

## Warnings
### Save in this order
1. **After a change, save the history first,** before you store any listing that the new version has written. Store its text exactly, since it has a checksum.
2. **Replace a store and its record size in one write.** A mended record may have another size than its store. If so, save it elsewhere, blank its place, and put it back once the store is updated.
3. **Before you forget versions, update and save every listing,** in archives, queues and backups too. One that only forgotten versions accept is refused from then on.

Without a history, save the new layout first in the same way, since the tree alone can't read your records. Keep the old layout until every listing is converted, because only the same `evolve` of it makes the migration again.

### Keep one history
Let one process change it, and have every process load a new version before any writes with it, since an earlier layout shouldn't edit what a later one has written. Never go back to an older copy, which would issue the same tags again. A listing or an id from an unrelated layout, or from another `evolve` of the same one, can be misread.

### Rolling back doesn't undo a mistake
The safe way to roll back is one more change, to the earlier tree. Give it the opposite of any renames, or it clears those values. But listings still go through the mistaken version, even if you change straight back and none was updated in between. **A value that it cleared stays lost, and the listings of a category that it removed stay refused.**

### Give a store's true size
Give `update_all` or `convert_all` the size that you saved with the store, and never one from a layout or a refusal. A size that the history or migration doesn't have is refused with `:wrong_size`, but any other false one isn't always noticed.
- **It can destroy listings.** If a nearly empty store is cut in the wrong places, the pieces can pass for blanks and other listings, which then overwrite it. That can happen to a store that missed a change of size, whose version was forgotten, or that has a damaged tag.
- A store of nothing but blanks is resized again by a call that's repeated with the old size.

Even at its true size, a nearly empty store can be refused because it happens to read as listings at another. Update its records one at a time, and don't try again with the size that `:reads_at_size` names.

### Some damage goes unnoticed
A record with the wrong size or tag is refused, as is one with a blank's tag that isn't all zeros. A value is **damaged** if its bytes aren't of its kind, or if it's **misplaced**: its category doesn't have the attribute itself, and no group that has it is on with its rivals off. Reading it fails with `:damaged_value(name)`, though the other values still read. So does a change of category or a conversion that would carry a misplaced value. To mend the record, `clear` the value, or call `set_groups` if the groups are wrong.

A record has no checksum, so damage that leaves a possible listing isn't caught:
- A value can change to another of its kind, or the tag to another category's.
- An attribute that the listing could have can be marked as set, and then reads as whatever its bytes hold. One that's unmarked is absent.
- Groups can be turned on or off. With four flipped bits, a petrol car of 1,598 cc is an electric one of 1,598 kWh.
- A misplaced value reads again if you name its group in `set_groups`, unless it shares bytes with another that's marked as set. It also does if a change to the tree allows it there without affecting its category, since the record then isn't converted.

## What's proved
proved.stet has the main rules in a caller's words. They're about undamaged records unless they say otherwise, and every call that makes, edits or converts a listing is proved to leave it undamaged. A panic is only ruled out for `get`, `set`, `clear`, `groups_of`, `offset_of` and `can_appear_together`.

**Layouts**
- Attributes that can appear together never share a byte, and all lie between the tag and the flags. The search isn't proved. Instead, every layout that's made or loaded goes through an overlap check, which is proved right. A search that failed it would panic.
- A category has just the attributes and groups that it and its ancestors list, and `can_appear_together` agrees with that.
- A tree is refused as wrong just when it declares a name twice, uses an undeclared one, or has a loop of parents.
- Given valid merges and renames and enough tags, a change accepts any valid tree at a flexible size, or at a fixed one that's at least what `Layout.new(tree)` gives. A refusal names no larger size than that. A fixed size is exact, and a flexible record never shrinks.
- An attribute that's in both trees keeps its id, even if it's renamed, and bad renames are refused.

**Listings**
- An attribute outside the record's category is absent, whatever follows the tag.
- `set` accepts a value just when it fits and the category or a group that's on has the attribute. It then reads back. `set` and `clear` change no other value or group.
- `new_listing` and `set_groups` accept groups just when they're offered and no two are rivals. `set_groups` clears just the values that are left without a group.
- `change_category` keeps just the common values, and succeeds if the category is declared and no group is named or needed. Apart from the groups that you name and those that can stay, it only turns on one that has a kept value and isn't a swap.
- Whatever a record's bytes, two attributes that share a byte never both give a value. With a good tag and size, `get` fails just when the value is damaged. Without them, a record that isn't a blank is refused by every call that reads or edits it.
- A change of category never revives a damaged value, and a conversion that rewrites a record never carries a misplaced one.
- A call that's refused changes nothing.

**Converting and updating**
- A converted listing is in its own category or the one that `merges` names. It has every value that this category has an attribute for, and no other, and has swapped no group for a rival.
- A listing is converted if its category is still there, its values fit and its groups can stay as they are. So is a store of such listings and blanks, unless its size changes and it already reads as converted.
- A listing that missed its conversion is refused by later layouts, or reads just as it would have after one.
- `update` gives the same record or refusal as converting through each change in turn, and `version_of` is the newest version that accepts the record.
- `update_all` does to each record what `update` does. It only refuses a store that reads at another size, has bytes left over, or has records that `update` refuses, which it then names.
- A store is only cut at the size that you give, which has to be the old layout's or one of the history's, though a history takes an empty store at any size. Repeating a call that succeeded changes nothing, unless the store is all blanks.
- After forgetting, a record that could be updated gives the same result if its version is kept, and is refused if it isn't.

## What's only tested
- The search passes the overlap check, and ends in good time. `Layout.new` accepts a fixed size that's large enough, and a change accepts the size that its refusal named.
- Records are small and moves are few. Both problems are NP-hard, so the searches are heuristic. They match an exhaustive search on several hundred tiny cases, but may miss the best answer, above all in a fixed record that's nearly full.
- No attribute moves from a place that's still free, and `moves` and `affected_categories()` are right. A change with renames does what it would have done had the names stayed.
- Which other calls are refused, and which group is turned on for a value that needs one, match a plain model on random trees.
- With some of a record's flags flipped, no conversion makes a damaged value readable, and no conversion or edit alters another value that could be read.
- A layout or a history is the same after it's saved and loaded, and the stored bytes stay as they are. Loading checks each layout's offsets, flags and tags, a history's checksum, and that each version could have followed the one before.
- `convert_all` tries the conversions that could fail before it changes anything, and would panic if one failed the second time. That none does is only tested.

## Speed
bench/ has a million listings, in 517 categories with 702 attributes. Side by side those would take 2,997 bytes, and the record takes 203. In a history, each version of that tree takes about 0.5 MB when it's saved, and 9 MB in memory. These times are for one core.

| Job | Time |
|-|-|
| Laying out the tree | 0.5 s |
| Changing the tree | 10 to 20 ms with bytes to spare, and up to 3 s without |
| Reading or setting one attribute of every listing | 30 to 50 ms |
| Changing every listing's category | 0.6 s |
| Converting every listing | 0.1 to 0.2 s |
| Saving 200 versions, and loading them | 0.6 s and 5 s |
| `update` on every listing, if it's current | 20 ms |
| `update_all` on listings of all 200 versions | 3 s |

`stet test --scripts` runs the scripts in test/, which fail if trees with 100 rival groups become slow.
