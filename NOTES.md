# Notes

## Open questions
1. **Should `convert_all` be told how many records there are?** Today it works that out from the bytes, which goes wrong in two ways when the record's size changes. A store of nothing but blanks is resized again by a repeated call, so 4 blanks that shrink from 40 bytes to 20 then become 2. And a nearly empty store can be refused because it happens to read as converted. Neither loses a listing. A count would end both, but every caller would have to keep one.
2. **Should a layout refuse records and ids that aren't from its own past?** Today two `evolve` calls on one layout issue the same tags and ids, so a boat that's stored under one can read as a job under the other. An earlier layout also accepts a later listing of an unaffected category, and can lose its newer values if it edits it. That matters after a rollback, or while two versions run at once. Refusing them would take a longer tag, and converting every category that gains an attribute.
3. **Should a conversion let the caller name groups?** Today, if a plain attribute becomes part of both petrol and diesel, each listing with that value is refused, and one is enough to stop `convert_all`. The caller has to change the tree in two steps, as README.md says. The alternative is a default group for each category, or a function that chooses one for each listing.

## Rules that must always hold
1. Attributes that can appear together never share a byte, so setting one never changes another.
2. Reading an attribute outside its categories gives absence, whatever those bytes hold.
3. Changing a listing's category keeps the common attributes and clears the rest.
4. When the tree changes, a listing keeps every value that its category still has, and gains none.
5. When the tree changes, no attribute moves unless something is in its way or needs its room.
6. A listing that missed its conversion is never misread, and none is converted twice.
7. A call that's refused changes nothing.
8. If a tree fits a fixed size when it's laid out afresh, any layout can evolve to that tree at that size, whatever its history, while it has tags left.
9. A refusal for lack of room never names a size larger than the one that the tree gets afresh.
10. Compacting keeps every listing's values, and attributes that can appear together still never share a byte.

## Other rules
- An optional group is a named set of attributes that a category offers, and that each listing turns on or leaves off. Groups can be made rivals, such as petrol and electric, and then their attributes share bytes too.
- When the tree changes, few moves come before a small record, so the record grows if that saves a move. A caller who fixes the record's size gets more moves instead, or a refusal.
- When a listing changes category, a common attribute that's in an optional group of the new category is kept, and the group is turned on. The values are taken together, so an engine and a battery turn on a hybrid group that has both. If that would take a guess between groups, or two rivals at once, the change is refused until the caller names a group or clears a value. So is one whose groups are too tangled to settle in 2,000 tries.
- An attribute that hasn't been set is absent, which isn't the same as 0 or an empty text.
- An attribute that only a later layout has is absent in an earlier one. Clearing it there does nothing, and setting it is refused.
- A tree may have several roots, and a listing may be in any category, not only a leaf.
- Things in a changed tree are matched by name. So renaming an attribute or a group is removing one and adding another, and a removed attribute's values are cleared.
- A conversion is refused for a listing whose value doesn't fit the attribute's new kind, whose groups have become rivals, whose values would take a guess between groups or two rivals at once, or whose category was removed and not merged into another.
- A record of zeros holds no listing. Everything in it is absent, and it stays blank when it's converted. A record that has a blank tag and isn't all zeros is damaged, and every call refuses it.
- When the record's size changes, `convert_all` refuses bytes that already read as listings of the new layout, even in the rare case that they could be old ones too. `convert` still takes those one at a time. Bytes that are all zeros always count as old blanks.
- Reading a record whose size or tag is wrong, or a value whose bytes are damaged, is a failure and not an absence.
- A fixed size stays in force for later changes, until the caller gives another sizing. A flexible record never shrinks.
- A text's capacity counts bytes, and is at most 16 MiB.
- A layout and its successors have 16,777,215 tags. Each new or affected category uses one up.
