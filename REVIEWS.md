# Reviews

## 2027-01-09, of aa3b08e
One bug, which takes a rare coincidence, and seven gaps for the owner to decide.

### What I tried
- **40,000 random histories against a model of my own,** with odd names (empty, NUL, quotes, emoji), renames and swaps, merges, changes of kind and size, saving, loading, forgetting and repeated `update_all`. No answer was wrong.
- **Known answers.** Taking up to 100 attributes out of a large tree and putting them back moved nothing and grew nothing. No rollback was refused, even to a size below the fresh one.
- **Time.** Up to 900 attributes, 20,000 categories, 200 rival groups, texts of 1 MB, and changes that move most attributes. The slowest call took 11 s.
- **Every one-byte change to a small saved layout,** of which none panicked, and the gaps that README.md and NOTES.md name.

### Bug: `convert_all` can destroy a listing that missed a change of size
**Input.** The tree has 200 categories, `c0` to `c199`, each with a `:uint32` price.

```stet
v1 = Layout.new(tree, :fixed(17))
second = v1.evolve(tree, :fixed(16))
third = second.layout.evolve(tree, :fixed(24))
```

The store is 16 records of `v1`. Record 1 is a `c0` listing with the price 4,500, and the others are blanks. It misses `second`, and is given to `third.convert_all`.

**Right answer.** It's refused, and left as it was. Rule 6 in NOTES.md says that a listing which missed its conversion is never misread. README.md says that it's refused, and that converting a store has just two limits, neither of which loses a listing.

**What happened.** The call returned 17, and overwrote the store with 17 records. The listing and its price are gone, and records 1 and 2 are listings of `c55` with no values.

I only saw this in a store that's nearly empty and starts with a blank. A history's `update_all` refuses the same store.

### For the owner to decide
I saw each of these, and each is deliberate or named in README.md or NOTES.md. The worst come first.

1. **A petrol car can silently become a diesel.** The rivals `petrol` and `diesel` both have `engine_cc`. Stop offering `petrol`, or move the car to a category that only offers `diesel`, and the car comes out with `diesel` on. Should swapping a group for its rival be refused, as a guess is?
2. **Rolling back across a rename wipes the values.** After renaming `milage` to `mileage`, `history.change` to version 1's tree is accepted, and the updated car has no mileage. The history knows of the rename. Should it have a call that rolls back?
3. **A damaged layout can load and misread.** Unlike a history, it has no checksum. With a fixed size of 16, changing the saved offsets from `[3,7]` to `[3,8]` loads, and a mileage of 82,000 reads as 320.
4. **Two layouts that are both in use can mix up listings.** A server that's one version behind set `petrol` on a car with the new group `electric`. The car then had both rivals, and its 60 kWh read as 1,598, its engine size. One flipped bit gave a petrol car the same 1,598 kWh, with no failure. And with two `evolve`s of one layout, a home with 4 rooms read as a job with a salary of 4.
5. **A group can't be renamed.** After `warranty`, which has no attributes, was renamed to `guarantee`, the converted car had neither.
6. **A store has no count of its records.** At its true size of 17, the store in the bug above is refused by both `second.convert_all` and `update_all`. Repeating a call on a store of blanks shrinks it again. A count, or a size saved with the store, would settle these.
7. **A rename to a name that the old tree declares is refused,** even if that attribute is in no category and so has no values to lose. This is the open question in NOTES.md.
