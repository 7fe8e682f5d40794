// Works out which groups a listing has to turn on, to keep values that only a group can hold.
import ./schema { Schema, Scope }

// Choosing among rivals is NP-hard. A search that runs out hasn't shown that a group is needed, so
// the worst that can happen is that the caller has to name it.
const max_branches = 2000

// For each value, the groups that could hold it.
type Options = List<List<Size>>

// The groups that every way of holding these attributes, beside the groups that are `on`, has to
// turn on. They aren't enough if holding them all would take a guess, or can't be done.
pub fn needed_groups(schema: Schema, scope: Scope, on: [Size], attributes: [Size]) -> List<Size> {
  claim every group in result {
    scope.groups.has(group) and any id in attributes { schema.group_has(group, id) }
  }

  options = attributes.map(id => schema.groups_to_hold(id, scope, on))
  has_choice = options.any(groups => groups.size > 1) and may_hold_all(schema, options)
  scope.groups.filter(group => {
    if not options.any(groups => groups.has(group)) { return false }
    if options.any(groups => groups == [group]) { return true }
    has_choice
      and not may_hold_all(schema, options.map(groups => groups.filter(other => other != group)))
  })
}

// Returns false if it's sure that the values can't each have a group without two being rivals.
fn may_hold_all(schema: Schema, take options: Options) -> Bool {
  var pending: List<Options> = [options]
  for _ in 0..max_branches {
    open = pending.pop() else return false
    fewest = open.min_by(groups => groups.size) else return true
    for group in fewest { pending.push(left_after(schema, open, group)) }
  }

  true
}

// The options of the values that still need a group, once this one is on.
fn left_after(schema: Schema, options: Options, group: Size) -> Options {
  options
    .filter(groups => not groups.has(group))
    .map(groups => groups.filter(other => not schema.are_rivals(group, other)))
}
