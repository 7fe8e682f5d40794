# sharedslots
A Stet package that lets attributes which never occur together share bytes in one fixed-size record. No listing needs both an engine size and a number of bedrooms, so they can have the same offset. You declare a tree of categories, and the package lays out the record. When the tree changes, it moves as few attributes as its search can manage, and converts the listings that are affected. A history remembers the changes, so that each listing can wait until it's next met.

Add it with `stet add DIR listings/sharedslots`, where DIR is this folder.

```stet
import listings/sharedslots { Attribute, Category, Layout, Tree }

fn main() {
  var tree = Tree {
    attributes: [
      Attribute { name: "price", kind: :uint32 },
      Attribute { name: "engine_cc", kind: :uint16 },
      Attribute { name: "bedrooms", kind: :uint8 },
    ],
    categories: [
      Category { name: "all", attributes: ["price"] },
      Category { name: "cars", parent: "all", attributes: ["engine_cc"] },
      Category { name: "homes", parent: "all", attributes: ["bedrooms"] },
    ],
  }

  var layout = Layout.new(tree)
  engine = layout.attribute("engine_cc")
  var car = layout.new_listing("cars")
  layout.set(edit car, engine, :integer(1598))

  // The engine is in the byte that a home uses for bedrooms, but a car has none.
  Console.print("{layout.get(car, layout.attribute("bedrooms")) is none}")  // true

  // A houseboat has both, so one of them has to move.
  tree.categories.push(Category { name: "houseboats", parent: "homes", attributes: ["engine_cc"] })
  migration = layout.evolve(tree)
  car = migration.convert(car)
  layout = migration.layout
  Console.print("{migration.moves.size}")  // 1
  if layout.get(car, engine) is some(:integer(cc)) { Console.print("{cc}") }  // 1598
}
```

demo/main.stet also uses groups, and draws the record: `stet build demo/main.stet -o tmp/demo && tmp/demo`.

## The tree
- An **attribute** is a `:boolean`, `:uint8`, `:uint16`, `:uint32`, `:int32`, `:int64`, `:float64` or `:text(capacity)`. Any number of categories and groups may name it, and it has one offset in all of them.
- A **category** has its own attributes and groups, and those of its ancestors.
- A **group** is a set of attributes that each listing turns on or leaves off. Groups with the same `choice`, such as petrol and electric, are rivals. A listing has at most one of them, so they can share bytes too.

## Calls
A record is `layout.record_size` plain bytes, which you keep wherever you like. It has a tag of 3 bytes for its category, then the values, and then a bit for each of the category's attributes and groups. Edit it only through the layout.

| Call | What it does |
|-|-|
| `Layout.new(tree, sizing)` | Lays out a record. `sizing` is `:flexible`, the default, or `:fixed(bytes)`. |
| `attribute(name)` | Returns an attribute's id, which stays valid as the layout evolves, even if the attribute is renamed. |
| `offset_of(id)`, `can_appear_together(a, b)`, `tree()` | Describe the layout. |
| `new_listing(category, groups)` | Returns a record with no values. |
| `get`, `set`, `clear` | Read and write one value. `get` returns none if it's absent, and fails if it's damaged. |
| `category_of`, `groups_of`, `set_groups` | Read a listing's category, and read or replace its groups. |
| `change_category(edit record, category, groups)` | Keeps the common values and groups, and clears the rest. |
| `evolve(tree, sizing, merges, renames)` | Returns a migration, with the new `layout`, its `moves` and its `affected_categories()`. `merges` maps a removed or renamed category to the one that gets its listings, and `renames` maps an attribute's old name to its new one. |
| `migration.convert(record)` | Returns one listing's new record. |
| `migration.convert_all(edit records, stored_size)` | Converts records that are stored end to end, in place: all of them, or none. It refuses any size but the old layout's. |
| `to_json()`, `Layout.from_json(text)` | Save and load a layout. |

**Save the layout with your records,** and save a new one before you store what it has converted. Offsets and tags depend on a layout's history. **Keep the old layout too, until every listing is converted.** A migration isn't saved, and only the same `evolve` of the old layout makes it again. A history keeps all of that for you.

A listing that missed a conversion is refused. But a listing or an id from an unrelated layout, or from another `evolve` of the same one, can be misread. Nor should an earlier layout edit a listing that a later one has written. One history is the safe way to roll back.

**Save each store's record size with it, and give that size** to `convert_all`, or to a history's `update_all`. Don't take it from a layout or from a refusal. The bytes alone can't settle it, so a false size that the layout or the history expects isn't always noticed:
- **It can destroy listings.** If a nearly empty store is cut in the wrong places, the pieces can pass for blanks and for other listings, and the call overwrites it with those. That can happen to a store that missed a change of size, whose version was forgotten, or that has a damaged tag.
- A store of nothing but blanks is resized again by a call that's repeated with the old size, so 4 blanks that shrink from 40 bytes to 20 then become 2.

Even with its true size, a nearly empty store can be refused because it happens to read as listings at another. Convert its records one at a time, and don't try again with the size that `:reads_at_size` names.

A conversion never guesses between groups. To move an attribute into several, first offer the groups while the category keeps the attribute, and call `set_groups` on each listing. Then take the attribute out of the category. With a history, make the two changes one after the other, and choose the group when a listing is refused.

Nor does a conversion or a change of category swap a group for its rival. If you stop offering petrol, or move a petrol car to a category that only offers diesel, it fails with `:needs_group("engine_cc")`. Choose the group, or clear the value. The old tree says which groups are rivals, so one that's new in the change, such as a renamed one, is still turned on.

A flexible record grows whenever that saves a move, and growing means converting every listing. A fixed size with some bytes to spare avoids that. To compact a layout, call `layout.evolve(tree, :fixed(Layout.new(tree).record_size))`. That size always fits, whatever the layout's history, though reaching it may move most of the attributes.

## Damaged records
A value is damaged if its bytes aren't of its kind. It's also damaged, or *misplaced*, unless its category has the attribute itself, or a group that has it is on with none of its rivals on. Reading a damaged value fails with `:damaged_value(name)`, and the record's other values still read. A change of category or a conversion that would carry a misplaced value fails in the same way. To mend the record, `clear` the value, or call `set_groups` if it's the groups that are wrong.

A record has no checksum, so **damage that leaves a possible listing goes unnoticed:**
- A value's bytes change to another value of its kind, or the tag to another category's.
- An attribute that the listing has room for is marked as set, and reads as whatever its bytes hold. Or one that was set is unmarked, and is absent.
- A group is turned on or off without misplacing a value. With four flipped bits, a petrol car of 1,598 cc can be an electric one of 1,598 kWh.
- The listing later gets room for a misplaced value without being converted. That happens if you name its group in `set_groups`, unless it shares bytes with another value that's marked as set. It also happens if a change to the tree makes room for it and doesn't affect its category, since the record then can't be told from one that the new layout wrote.

## Renaming an attribute
Give `evolve`, or a history's `change`, the new tree and the renames. Without them, a new name is a new attribute, and converting clears the old one's values.

```stet
import listings/sharedslots { Attribute, Category, Layout, Tree }

fn cars_with(name: Str) -> Tree {
  Tree {
    attributes: [Attribute { name, kind: :uint32 }],
    categories: [Category { name: "cars", attributes: [name] }],
  }
}

fn main() {
  var layout = Layout.new(cars_with("milage"))
  id = layout.attribute("milage")
  var car = layout.new_listing("cars")
  layout.set(edit car, id, :integer(82_000))

  migration = layout.evolve(cars_with("mileage"), renames: Map.of_pairs([("milage", "mileage")]))
  layout = migration.layout

  // It's the same attribute, so there's nothing to convert.
  Console.print("{migration.affected_categories().size}")  // 0
  Console.print("{layout.attribute("mileage") == id}")  // true
  if layout.get(car, id) is some(:integer(miles)) { Console.print("{miles}") }  // 82000
}
```

- The same change may alter the attribute's kind, categories and groups, which works as it would without the rename.
- The new layout's lookups, moves and refusals use the new name. Earlier versions keep the old one.
- A rename fails with `:undeclared(:attribute(name))` if the old tree lacks its old name, or the new tree its new one.
- A change's renames happen at once, so attributes can swap names. If two would end up with one name, it fails with `:name_taken(name)`. To replace an attribute with another, remove it in one change and rename in the next.
- **Rolling back takes the opposite rename,** here from `mileage` to `milage`. The earlier tree alone would clear the values.

## A history
A history keeps every version of a layout and the changes between them. So a live site can change its tree without converting anything, and bring each listing up to date when it next meets it, even from an old backup.

```stet
import io
import listings/sharedslots { History, Layout, Tree }

// Do this once, with the layout that the site has today.
fn start_history(layout: Layout) { io.save("history.json", History.new(layout).to_json()) }

fn load_history() -> History { History.from_json(io.read("history.json")) }

// The site only starts to use the new version once it's saved.
fn change_tree(edit history: History, tree: Tree) {
  var next = copy history
  _ = next.change(tree)
  io.save("history.json", next.to_json())
  history = next
}

// Read and edit the result with `history.layout`.
fn load_listing(history: History, path: Path) -> List<u8> {
  stored = io.read(path)
  record = history.update(stored)
  if record != stored { io.save(path, record) }
  record
}

// For a listing that was refused, once its owner has said which groups it has.
fn update_with_groups(history: History, stored: [u8], groups: [Str]) -> List<u8> {
  history.update(stored) catch refusal {
    var reached = refusal.reached else fail refusal
    layout = history.layout_of(reached.version) else panic("a refusal names one of its versions")
    layout.set_groups(edit reached.record, groups)
    history.update(reached.record)
  }
}
```

| Call | What it does |
|-|-|
| `History.new(layout)` | Starts a history, with any layout as version 1. |
| `change(tree, sizing, merges, renames)` | Adds the next version, and returns its migration, as `evolve` does. To roll back, change to an earlier version's tree, and reverse any renames since then. |
| `layout`, `current_version()`, `oldest_version` | The current layout, and the versions that the history has. |
| `layout_of(version)`, `migration_to(version)` | Return a version's layout, or the migration that has its moves and affected categories. |
| `version_of(record)` | Returns the newest version that accepts the record as it stands. |
| `update(record)` | Returns the record in the current version. A `Refusal` has the `reason`, and the version and record that the listing `reached`, if any version accepts it. |
| `update_all(edit records, stored_size)` | Updates records of any ages that are stored end to end: all of them, or none. It fails with `:refused`, which has every refusal and its position, or with `:reads_at_size` if the store seems to have been resized already. At a size that no remaining version has, each record is refused with `:wrong_size`. It needs memory for a second copy of the store. |
| `forget_before(version)` | Drops the earlier versions. A listing that only they accept is refused from then on. |
| `to_json()`, `History.from_json(text)` | Save and load the whole history. Store the text exactly, since it has a checksum. |

So that a crash loses nothing, save in this order:
1. **After a change, save the history first,** before you store any listing that the new version has written or updated. Listings can then be saved in any order, or never.
2. **Replace a store and its record size in one write.** `update_all` leaves it at `history.layout.record_size`. A mended record may have another size than its store. If so, save it elsewhere, blank its place, and put it back once the store is updated.
3. **Before you forget, save the listings first.** Update and save every one that you want to keep, in archives, queues and backups too. Only then save the shorter history.

Keep one history, and let one process change it. Never go back to an older copy of it: a change to that would issue the same tags again, and its layout shouldn't edit what a newer one has written. For the same reason, have every process load a new version before any writes with it.

## What's proved
proved.stet has the main rules in a caller's words, and src/meaning.stet says what a tree means. The rules below share four limits:
- A *listing* is a record that's undamaged. `new_listing` is proved to make one, and every edit and conversion to leave one. A rule only covers a damaged record if it says so.
- Nothing is proved about how small a record is, or how few attributes move. Both are only tested.
- That a layout or a history is the same after it's saved and loaded is only tested.
- A panic is only ruled out where a rule says so.

**The tree and the record**
- A category has just the attributes and groups that it and its ancestors list. `can_appear_together` is true just when some category, with some allowed set of groups, has both attributes.
- A tree is refused as wrong just when it declares a name twice, uses one that's undeclared, or has a loop of parents. With a flexible size, `Layout.new` accepts any other that has no more categories than there are tags. That it accepts a fixed size which is large enough is only tested.
- Every attribute that's in use lies between the tag and the flags, and each attribute and group of a category has its own bit.

**Reading and editing**
- Reading an attribute that the tree doesn't give the record's category returns none, whatever follows the tag.
- A record that has the wrong size, or has none of the layout's tags and isn't all zeros, is refused by every call that reads or edits one.
- `get`, `set`, `clear`, `groups_of`, `offset_of` and `can_appear_together` never panic, whatever the bytes and the id.
- `set` accepts a value just when it fits the attribute's kind, and the listing's category or a group that's on has the attribute. That value then reads back, and no other value or group changes. `clear` removes just its own value.
- `new_listing` and `set_groups` accept groups just when the category offers them and no two are rivals. `set_groups` turns on just the groups that it's given, and clears just the values that are left without one.
- `change_category` keeps every value that the new category has an attribute for, and the rest are absent. It's accepted if the category is declared, you name no group, and no value needs one turned on.
- After `change_category`, the groups that you name are on. So are those that were on, if they're still offered and you name no rival. Any other is only turned on if it has one of the listing's values, and isn't a rival of one that was on.
- A `set`, `clear`, `set_groups`, `change_category` or `convert_all` that's refused changes nothing.

**Damaged records**
- Whatever a record's bytes, two attributes that share a byte never both give a value.
- If a record has one of the layout's tags and its size, `get` fails just when that value is damaged.
- After a `change_category` that succeeds, a value that couldn't be read is absent, and the others are kept or cleared as usual.
- A conversion that rewrites a record is refused if the new category has an attribute for one of its misplaced values. What it makes of a damaged record that it accepts is only tested.

**Evolving and converting**
- `evolve` accepts any valid tree at a flexible size, or at a fixed one that's at least what `Layout.new(tree)` gives it. That takes valid merges and renames, and a tag left for each category.
- When `evolve` refuses a fixed size, it names a larger one, which is at most what `Layout.new(tree)` gives.
- A record has exactly its fixed size, if it has one. A flexible record never shrinks.
- After `convert` or `convert_all`, a listing is in its own category or the one that `merges` names. It has every value that this category has an attribute for, and no other. That covers compacting and renaming too.
- A conversion never turns on a group that the old tree calls a rival of one that the listing had on.
- An attribute that's in both trees keeps its id, under its own name or the one that `renames` gives it. If a rename takes the name of one that was removed, the removed one's id reads as absent from then on.
- A rename is refused if the old tree lacks its old name, the new tree lacks its new name, or two attributes would get one name.
- `convert` accepts a listing if its category is still there, its values fit their new kinds and its groups can stay as they are. Given the old layout's size, `convert_all` accepts a store of such listings and blanks, unless the size changes and the store already reads as converted.
- A listing that missed its conversion either reads just as it would have after one, or is refused by every call that reads or edits it, in that layout and later ones.
- `convert_all` only cuts a store at the size that you give it, and refuses any but the old layout's. So a store that missed a change of size is refused, **if you give its true size.**
- None is converted twice: repeating a `convert_all` that succeeded changes nothing, unless the store is all blanks. If the size stays the same, a store can also mix old listings with converted ones, which are left as they are.
- `convert` and `convert_all` refuse a record that's not a blank, unless it has the size and a tag of the old layout or of the new one.

**A history**
- A change succeeds just when `evolve` does, and adds that migration after the earlier ones. Each migration starts from the layout that the one before made, and keeps a listing's values as above.
- `version_of` is the newest version that accepts the record. A record that none accepts is refused.
- `update` gives the same result as converting the listing through each change, starting from any version that accepts it. If one of those changes refuses it, the refusal has that change's reason, and the version and record before it.
- A current record comes back as it is, and a blank of any version's size becomes a current blank.
- `update_all` does to each record what `update` does. It only refuses a store that reads as listings at another size, has bytes left over, or has records that `update` refuses. In the last case it names them all.
- `update_all` only cuts a store at the size that you give it. If no version has that size, it refuses the store for its wrong size and names no other, unless the store is empty.
- Whatever size you give it, `update_all` never changes a store that's already current. Given a wrong size, it never changes a store whose records are all of one version that the history still has. Neither holds for a store of nothing but blanks.
- Forgetting keeps the later versions and their numbers, and is refused just when it would drop the current one. A record that could be updated before gives the same result if its version is kept, and is refused if it isn't.
- A `change`, `update_all` or `forget_before` that's refused changes nothing.

## What's checked at run time
- Every layout that's made, evolved or loaded is checked for attributes that can appear together and share a byte. It's proved that the check is right and that no layout escapes it, and the proofs about values rest on that. A search that failed it would panic, and that none does is only tested.
- A loaded layout is also checked for its flags, its tags and the bounds of its offsets.
- A loaded history is checked against its checksum, and each of its layouts as above. Each version must also have the attribute ids, flags and tags that evolving with its merges and renames would have given it, and a flexible record mustn't have shrunk.
- `convert_all` tries the conversions that could fail before it changes anything, and would panic if one failed the second time.

## What's only tested
These are compared with a plain model on random trees, edits and changes:
- Which other calls are refused, and which group a change of category or a conversion turns on for a value that needs one.
- With some of a record's flags flipped, no conversion makes a damaged value readable, and no conversion or edit alters another value that could be read.
- No attribute moves from a place that's still free, and `moves` and `affected_categories()` are right.
- A change with renames has the same moves, affected categories, converted bytes and refusals as if the names had stayed, under the new names. Renames alone move nothing and affect no category.
- A layout that's saved and loaded is the same layout, and remembers which tags it has retired.
- A history that's saved and loaded has the same layouts and changes, and so gives the same answers. Refusals are the same after forgetting, and `update_all` gives them in order and counts the records that it changed.

On random histories of trees that are hard to pack, it's tested that compacting refuses no listing, and that the size which a refusal names is then accepted. It's also tested that the searches end in good time with texts of any capacity. Examples test that a damaged history is refused, which name a refused rename gives, the range of each kind, the stored bytes, and that a value which is cleared or moved leaves none of its bytes behind.

The smallest record and the fewest moves are both NP-hard, so the searches are heuristic, with a fixed seed and a limit on their steps. They match an exhaustive search on several hundred tiny graphs, but they may miss the best answer, above all in a fixed record that's nearly full.

## Speed
bench/main.stet has a million listings, in 517 categories with 702 attributes. Side by side those attributes would take 2,997 bytes, and the record takes 203. These times are for one core.

| Job | Time |
|-|-|
| Laying out the tree | 0.5 s |
| Evolving the layout | 10 to 20 ms with bytes to spare, and up to 3 s without |
| Reading or setting one attribute of every listing | 30 to 50 ms |
| Changing every listing's category | 0.6 s |
| Converting every listing | 0.1 to 0.2 s |

Checking a value for damage adds about 1 ns to a read, or about 6 ns if the value needs a group, even among 100 rivals. It takes longer if groups of several choices have the attribute, and the listing has made more than one of those choices.

bench/history.stet takes that tree through 200 versions, of which every tenth affects every listing. Each version takes about 0.5 MB when it's saved, and 9 MB in memory, until it's forgotten.

| Job | Time |
|-|-|
| Saving the history | 0.6 s |
| Loading it | 5 s |
| `update` on a million current listings, with 2 versions or 200 | 20 ms |
| `update_all` on a million listings of all ages | 3 s |

The scripts in test/ have 100 rival groups, and fail if such trees become slow. `stet test --scripts` runs them.

| Job | Time |
|-|-|
| A change, when 500 categories inherit the rivals | 0.1 s |
| Loading 12 versions of that tree | 1.2 s |
| Refusing 100,000 listings that each need one of the rivals | 0.4 s |
