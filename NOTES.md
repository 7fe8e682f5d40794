# Notes

## Open questions
- **Should a change to the tree affect a category just because it makes room for a value that could be damaged?** Say a car is wrongly marked as having warranty months, with its warranty off, and a change gives months to all cars. Nothing moves, so cars keep their tag and aren't converted, and the months then read. The same bytes are a good listing of the new layout, so only a new tag could catch this. That would make every car need converting after such a change, and saved histories record the old choice. So it's left, and the README lists it as damage that can go unnoticed.

## Rules that must always hold
1. Attributes that can appear together never share a byte, so setting one never changes another.
2. Reading an attribute outside its categories gives absence, whatever those bytes hold.
3. Changing a listing's category keeps the common attributes and clears the rest.
4. When the tree changes, a listing keeps every value that its category still has, and gains none.
5. When the tree changes, no attribute moves unless something is in its way or needs its room.
6. A listing that missed its conversion is never misread, and none is converted twice.
7. A call that's refused changes nothing.
8. If a tree fits a fixed size when it's laid out afresh, any layout can evolve to that tree at that size, whatever its history, while it has tags left.
9. A refusal for lack of room never names a size larger than the one that the tree gets afresh.
10. Compacting keeps every listing's values, and attributes that can appear together still never share a byte.
11. A listing ends up the same whether it's converted at every change or brought up to date later, however the history was saved and loaded in between.
12. Within one history, a listing of any age is never misread, and none is converted twice.
13. A listing has the same value under an attribute's new name as it would have had under the old one, had the name stayed.
14. A rename in itself moves nothing and affects no category, and an id that was looked up before it goes on working.
15. Renames are never guessed: a change that gives none matches attributes by name alone.
16. A listing never swaps a group for its rival unless the caller asks for that.
17. A store that's given with its true size is never cut at another.
18. Whatever a record's bytes, two attributes that share a byte never both give a value.

## Other rules
- An optional group is a named set of attributes that a category offers, and that each listing turns on or leaves off. Groups can be made rivals, such as petrol and electric, and then their attributes share bytes too.
- When the tree changes, few moves come before a small record, so the record grows if that saves a move. A caller who fixes the record's size gets more moves instead, or a refusal.
- When a listing changes category, a common attribute that's in an optional group of the new category is kept, and the group is turned on. The values are taken together, so an engine and a battery turn on a hybrid group that has both. If that would take a guess between groups, or two rivals at once, the change is refused until the caller names a group or clears a value. So is one whose groups are too tangled to settle in 2,000 tries.
- A change of category or a conversion is refused, as a guess is, if it would have to turn on a rival of a group that the listing had on. The rivals are those of the listing's old tree, so a group that's new in the change, such as a renamed one, is still turned on. A rival that can't be turned on still counts as a choice, so it never makes another group the only one.
- Each change in a history is judged by itself. If one takes petrol off a car that keeps its engine size, a later one can give it diesel, as it would any car with no fuel.
- An attribute that hasn't been set is absent, which isn't the same as 0 or an empty text.
- An attribute that only a later layout has is absent in an earlier one. Clearing it there does nothing, and setting it is refused.
- A tree may have several roots, and a listing may be in any category, not only a leaf.
- Things in a changed tree are matched by name, apart from the renames and merges that the change gives. So renaming a group, or an attribute without giving the rename, is removing one and adding another, and a removed attribute's values are cleared.
- A change's renames happen at once, so two attributes can swap names. If the new tree still declares a name that was renamed away, that's a new attribute, with a new id and no values.
- A rename is refused if the old tree doesn't declare its old name or the new tree its new one, even if they're the same name. So is one that would give two attributes one name.
- A rename onto a name that the old tree still declares is refused, unless that attribute is renamed too. Attributes are never merged.
- A removed attribute gets its id back if it's declared again, unless a rename has taken its name in between. Then its id stays absent for good.
- A conversion's refusal names an attribute as the layout that it converts to does. In a history that's the version which the listing couldn't reach, even if a later one renames the attribute again.
- A conversion is refused for a listing whose value doesn't fit the attribute's new kind, whose groups have become rivals, whose values would take a guess between groups, two rivals at once or a swap for a rival, or whose category was removed and not merged into another.
- A record of zeros holds no listing. Everything in it is absent, and it stays blank when it's converted. A record that has a blank tag and isn't all zeros is damaged, and every call refuses it.
- `convert_all` refuses any size but the old layout's as the wrong size, at position 0, even for an empty store.
- When the record's size changes, `convert_all` refuses bytes that already read as listings of the new layout, even in the rare case that they could be old ones too. `convert` still takes those one at a time. Bytes that are all zeros always count as old blanks.
- Reading a record whose size or tag is wrong, or a value that's damaged, is a failure and not an absence. The record's other values still read.
- A value is damaged if its bytes aren't of its kind. It's also damaged unless its category has the attribute itself, or a group that has it is on with none of its rivals on. A change of category or a conversion is refused if it would carry a value that's damaged in that way, and drops one that the new category has no attribute for.
- Clearing a damaged value leaves its bytes alone if the record also gives them to another value. `set_groups` clears every damaged value that shares bytes in that way, and leaves those bytes alone too. Any other reads again if the groups that the caller names make room for it.
- A fixed size stays in force for later changes, until the caller gives another sizing. A flexible record never shrinks.
- A text's capacity counts bytes, and is at most 16 MiB.
- A layout and its successors have 16,777,215 tags. Each new or affected category uses one up.
- A version accepts a record that has its size and one of its tags, or that's a blank of its size. So a blank has a version too, and one whose size only forgotten versions had is refused.
- If no remaining version has the size that a store is given with, a history refuses each of its records as the wrong size, and names no other size.
- Given a size that it has, a history refuses a whole store whose bytes read as listings at another of its sizes, and names that size. That's what a repeated call gets once the size has changed, even if the history has changed again since.
- Bytes that are left over at the end of a store are refused as one more record, of the wrong size. A history accepts an empty store at any size, since it has no record to refuse.
- Forgetting versions that are already forgotten does nothing. The oldest version that's left keeps its layout, but not the moves and affected categories that led to it.
- A saved history has a checksum of its text, so one that has been edited or reformatted counts as damaged.
