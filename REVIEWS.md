# Reviews

## 2027-01-09, of aa3b08e
One bug, which takes a rare coincidence, and seven gaps for the owner to decide.

### What I tried
- **40,000 random histories against a model of my own,** with odd names (empty, NUL, quotes, emoji), renames and swaps, merges, changes of kind and size, saving, loading, forgetting and repeated `update_all`. No answer was wrong.
- **Known answers.** Taking up to 100 attributes out of a large tree and putting them back moved nothing and grew nothing. No rollback was refused, even to a size below the fresh one.
- **Time.** Up to 900 attributes, 20,000 categories, 200 rival groups, texts of 1 MB, and changes that move most attributes. The slowest call took 11 s.
- **Every one-byte change to a small saved layout,** of which none panicked, and the gaps that README.md and NOTES.md name.

### Bug: `convert_all` can destroy a listing that missed a change of size
**Input.** The tree has 200 categories, `c0` to `c199`, each with a `:uint32` price.

```stet
v1 = Layout.new(tree, :fixed(17))
second = v1.evolve(tree, :fixed(16))
third = second.layout.evolve(tree, :fixed(24))
```

The store is 16 records of `v1`. Record 1 is a `c0` listing with the price 4,500, and the others are blanks. It misses `second`, and is given to `third.convert_all`.

**Right answer.** It's refused, and left as it was. Rule 6 in NOTES.md says that a listing which missed its conversion is never misread. README.md says that it's refused, and that converting a store has just two limits, neither of which loses a listing.

**What happened.** The call returned 17, and overwrote the store with 17 records. The listing and its price are gone, and records 1 and 2 are listings of `c55` with no values.

I only saw this in a store that's nearly empty and starts with a blank. A history's `update_all` refuses the same store.

### For the owner to decide
I saw each of these, and each is deliberate or named in README.md or NOTES.md. The worst come first.

1. **A petrol car can silently become a diesel.** The rivals `petrol` and `diesel` both have `engine_cc`. Stop offering `petrol`, or move the car to a category that only offers `diesel`, and the car comes out with `diesel` on. Should swapping a group for its rival be refused, as a guess is?
2. **Rolling back across a rename wipes the values.** After renaming `milage` to `mileage`, `history.change` to version 1's tree is accepted, and the updated car has no mileage. The history knows of the rename. Should it have a call that rolls back?
3. **A damaged layout can load and misread.** Unlike a history, it has no checksum. With a fixed size of 16, changing the saved offsets from `[3,7]` to `[3,8]` loads, and a mileage of 82,000 reads as 320.
4. **Two layouts that are both in use can mix up listings.** A server that's one version behind set `petrol` on a car with the new group `electric`. The car then had both rivals, and its 60 kWh read as 1,598, its engine size. One flipped bit gave a petrol car the same 1,598 kWh, with no failure. And with two `evolve`s of one layout, a home with 4 rooms read as a job with a salary of 4.
5. **A group can't be renamed.** After `warranty`, which has no attributes, was renamed to `guarantee`, the converted car had neither.
6. **A store has no count of its records.** At its true size of 17, the store in the bug above is refused by both `second.convert_all` and `update_all`. Repeating a call on a store of blanks shrinks it again. A count, or a size saved with the store, would settle these.
7. **A rename to a name that the old tree declares is refused,** even if that attribute is in no category and so has no values to lose. This is the open question in NOTES.md.

## 2027-01-09, of 5a8801a
This one looked where the review above didn't, whose bug is still there. I found two bugs, which both take minutes on a tree with many rival groups, and five gaps for the owner to decide.

### What I tried
- **The fewest moves, against a known answer.** On 39,000 changes that one move can settle, in small and large trees with texts of up to 2,000 bytes, `evolve` made just one, and grew the record no more than it had to. Shuffling a tree's declarations moved nothing and affected no category.
- **The code from before renames, 41b109f.** With no renames, six large histories saved the same text as they did then, and 14,400 listings were updated to the same bytes.
- **Time.** Texts of 50 to 10,000 bytes, new categories that cut across the whole tree, rival groups that every category inherits, and stores in which every listing is refused. Apart from the two bugs, the slowest `evolve` took 22 s.
- **Edges.** Sizes from 0 to 2^56, the least and greatest version numbers, and a saved history that's cut short, doubled or mistaken for a layout. None panicked, and nothing damaged was loaded.
- **As a user.** I added the package to another project and ran README.md's first two examples there. I also followed its advice on rolling back and on mending a refused listing.

### Bug 1: a history takes minutes to load if many categories inherit many rival groups
**Input.** The root category has a `:uint32` price, and offers 100 groups with the same `choice`, such as one for each make of car. Each group has three `:uint16` attributes of its own, and the root has 500 children that add nothing. The history has 52 versions, as after a year of weekly changes, and each change adds one such child. Save it, and call `History.from_json`.

**Right answer.** It loads in seconds. The tree has fewer categories and attributes than README.md's, whose 200 versions load in 5 s. With the `choice` left out, this same history loads in 12 s, from a text of the same size.

**What happened.** It took 204 s, which every process would wait at each start. Each `change` took 4 s, against 0.2 s with no `choice`. With 50 rivals of four attributes each, loading took 47 s, and with 30 of five it took 19 s.

### Bug 2: `update_all` takes minutes to say which listings need a group
**Input.** Cars have three `:uint16` attributes, and offer 100 rival groups that each have all three. A change takes the three out of the category, which is how README.md says to move an attribute into several groups. The store has a million cars with those values and no group on, and is given to `update_all`.

**Right answer.** Every car is refused, within seconds. If each car has a group on, the same store is updated in 1.3 s.

**What happened.** The refusal came after 460 s. With 30 rivals and five attributes, 100,000 cars took 5 s.

### For the owner to decide
I saw each of these, and each is deliberate or named in README.md or NOTES.md. The worst come first.

1. **README.md's way to mend a listing can lose its other values.** A car has a `warranty` of 24 months, and is refused because `cc` needs `petrol` or `diesel`. `update_with_groups(history, car, ["diesel"])` returns a diesel with no warranty and no months, and doesn't fail. The refusal doesn't mention the warranty, but `set_groups` replaces all the groups. Should the example keep those that are on?
2. **Rolling back doesn't undo a mistake, even if no listing was updated in between.** Take `price` out of cars and change straight back, and an untouched car is updated to one with no price. Rename `cars` to `autos` without the merge and change straight back, and the car is refused for good, as "category 'cars' was removed". It has to be rebuilt by hand. README.md calls a history "the safe way to roll back", and doesn't warn of this.
3. **After forgetting, `update_all` can lead a caller into the first review's bug.** Make that bug's three versions as a history, and forget the first. At its true size of 17, the store is refused with "the store already reads as records of 16 bytes". Given 16, the call succeeds and overwrites it. The listing is gone, and records 1 and 2 are empty listings of `c55`.
4. **A whole number can't become a float.** Changing a price from `:uint32` to `:float64` is accepted, but then a car that costs 4,500 is refused, as "the wrong kind or too large". A float holds that value exactly. Should it be converted?
5. **One more byte of room can cost many more moves.** After 25 ordinary changes to a tree like the benchmark's, a fixed size of 207 took 110 moves, and 208 took 190, though the first answer fits there too. README.md says that the search may miss the best answer in a record that's nearly full.
