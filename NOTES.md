# Notes

## Open questions
There are none.

## Rules that must always hold
1. Attributes that can appear together never share a byte, in a new layout, an evolved one or a compacted one. So setting one never changes another.
2. Whatever a record's bytes, two attributes that share a byte never both give a value.
3. Reading an attribute outside its categories gives absence, whatever those bytes hold.
4. Changing a listing's category keeps the common attributes and clears the rest.
5. When the tree changes or the layout is compacted, a listing keeps every value that its category still has, and gains none. A renamed attribute has the value that it would have had under its old name.
6. A listing never swaps a group for its rival unless the caller asks for that.
7. When the tree changes, no attribute moves unless something is in its way or needs its room.
8. A rename in itself moves nothing and affects no category, and an id that was looked up before it goes on working. Renames are never guessed: a change that gives none matches attributes by name alone.
9. Whatever its history, a layout that has tags left can evolve to any tree at any fixed size that fits the tree afresh. A refusal for lack of room never names a larger size than the tree gets afresh.
10. A listing that missed its conversion, or that's of any age within one history, is never misread, and none is converted twice.
11. A listing ends up the same whether it's converted at every change or brought up to date later, however the history was saved and loaded in between.
12. A store that's given with its true size is never cut at another.
13. A call that's refused changes nothing.

## Other rules
- When a listing changes category or is converted, the values that need a group are taken together, so an engine and a battery turn on a hybrid group that has both. Groups that are too tangled to settle in 2,000 tries are refused, as a guess is.
- A rival that can't be turned on, because that would be a swap, still counts as a choice. So it never makes another group the only one.
- Each change in a history is judged by itself. If one takes petrol off a car that keeps its engine size, a later one can give it diesel, as it would any car with no fuel.
- Clearing an attribute that only a later layout has does nothing, and setting it is refused. Reading it gives absence.
- If a new tree still declares a name that was renamed away, that's a new attribute, with a new id and no values.
- A rename of a name to itself does nothing, but is still refused unless both trees declare the name.
- A removed attribute gets its id back if it's declared again, unless a rename has taken its name in between. Then its id stays absent for good.
- A conversion's refusal names an attribute as the layout that it converts to does. In a history that's the version which the listing couldn't reach, even if a later one renames the attribute again.
- `convert_all` refuses any size but the old layout's at position 0, even for an empty store.
- When the record's size changes, `convert_all` refuses bytes that already read as listings of the new layout, even if they could be old ones too. Bytes that are all zeros always count as old blanks.
- A change of category or a conversion drops a damaged value that the new category has no attribute for.
- Clearing a misplaced value leaves its bytes alone if the record also gives them to another value. `set_groups` clears every misplaced value that shares bytes in that way, and leaves those bytes alone too.
- A layout and its successors have 16,777,215 tags. Each new or affected category uses one up.
- A version accepts a record that has its size and one of its tags, or that's a blank of its size. So a blank has a version too, and one whose size only forgotten versions had is refused.
- If no remaining version has the size that a store is given with, a history refuses each of its records, and names no other size.
- Given a size that it has, a history refuses a whole store whose bytes read as listings at another of its sizes, unless the store is current at the given size. That's what a repeated call gets once the size has changed, even if the history has changed again since.
- Bytes that are left over at the end of a store are refused as one more record, of the wrong size.
- Forgetting versions that are already forgotten does nothing. The oldest version that's left keeps its layout, but not the moves and affected categories that led to it.
