// Chooses the fewest attributes to move so that no clash is left, which is a minimum vertex cover.
//
// It's a branch-and-bound search whose first answer is the greedy one. The answer is exact unless
// the search runs out of branches, which takes a large tangle of clashes.

// Two attributes that overlap, and mustn't. If it makes no difference, `cheaper` is the one to
// move.
pub data Clash { cheaper: Size, dearer: Size }

const max_branches = 2000

// The attributes that have been chosen so far, and the clashes that they don't resolve.
data Branch { chosen: List<Size>, clashes: List<Clash> }

// `count` is the number of attributes.
pub fn smallest_cover(count: Size, take clashes: List<Clash>) -> List<Size> {
  var best: List<Size> = List.filled_by(count, id => id)
  var pending: List<Branch> = [Branch { chosen: [], clashes }], branches_left = max_branches
  while pending.pop() is some(next) {
    var branch = next
    while branch.chosen.size + separate_clashes(count, branch.clashes) < best.size {
      if branch.clashes.is_empty() {
        best = branch.chosen
        break
      }

      (id, is_surely_best) = next_choice(count, branch.clashes)
      if not is_surely_best and branches_left > 0 {
        branches_left -= 1
        pending.push(branch.sparing(id))
      }

      branch.choose([id])
    }
  }

  best
}

fn Branch.choose(edit self, ids: [Size]) {
  chosen = Set.of(ids)
  @chosen.extend(ids)
  @clashes.retain(clash => not chosen.has(clash.cheaper) and not chosen.has(clash.dearer))
}

// If an attribute stays, all those that it clashes with have to move.
fn Branch.sparing(self, id: Size) -> Branch {
  var others = List<Size>(), branch = self
  for clash in @clashes {
    if clash.cheaper == id { others.push(clash.dearer) }
    if clash.dearer == id { others.push(clash.cheaper) }
  }

  branch.choose(others)
  branch
}

// If an attribute has just one clash, moving its opponent is never worse. Failing that, the
// attribute with the most clashes is a good guess.
fn next_choice(count: Size, clashes: [Clash]) -> (Size, Bool) {
  var degrees = List.filled(count, 0)
  for clash in clashes {
    degrees[clash.cheaper] += 1
    degrees[clash.dearer] += 1
  }

  for clash in clashes {
    if degrees[clash.dearer] == 1 { return (clash.cheaper, true) }
    if degrees[clash.cheaper] == 1 { return (clash.dearer, true) }
  }

  (degrees.find_max_by(degree => degree) else panic("a clash has attributes"), false)
}

// Counts some clashes that have no attribute in common. Each needs a move of its own.
fn separate_clashes(count: Size, clashes: [Clash]) -> Size {
  var is_taken = List.filled(count, false), found: Size = 0
  for clash in clashes {
    if is_taken[clash.cheaper] or is_taken[clash.dearer] { continue }
    is_taken[clash.cheaper] = true
    is_taken[clash.dearer] = true
    found += 1
  }

  found
}
