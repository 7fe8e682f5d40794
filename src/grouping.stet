// Works out which groups a listing has to turn on, to keep values that only a group can hold.
import ./schema { Schema, Scope }

// Choosing among rivals is NP-hard. A search that runs out hasn't shown that a group is needed, so
// the worst that can happen is that the caller has to name it.
const max_branches = 2000

// For each value, the groups that could hold it.
type Options = List<List<Size>>

// The groups that every way of holding these attributes, beside the groups that are `on`, has to
// turn on. They aren't enough if holding them all would take a guess, or can't be done.
pub fn needed_groups(schema: Schema, scope: Scope, on: [Size], attributes: [Size]) -> List<Size> {
  claim every group in result {
    scope.groups.has(group) and any id in attributes { schema.group_has(group, id) }
  }

  options = attributes.map(id => schema.groups_to_hold(id, scope, on))
  suspects = suspects_among(schema, options)
  scope.groups.filter(group => {
    if options.any(groups => groups == [group]) { return true }
    suspects.has(group)
      and options.any(groups => groups.has(group))
      and search(schema, options.map(groups => groups.filter(other => other != group))) is :no_way
  })
}

// The groups that are worth a search to see if they're needed. Any one way shows that the groups
// which it does without aren't.
fn suspects_among(schema: Schema, options: Options) -> List<Size> {
  if options.all(groups => groups.size <= 1) { return [] }
  match search(schema, options) {
    :way(groups) => groups
    :no_way => []
    :ran_out => options.flat_map(groups => copy groups)
  }
}

type Outcome = way(List<Size>) | no_way | ran_out

// Looks for groups that hold all the values, without two being rivals.
fn search(schema: Schema, take options: Options) -> Outcome {
  // `open` has the options before each group of the way, and then those that are left. They're only
  // worked out for a branch that's taken, since most never are.
  var way = List<Size>(), open: List<Options> = [options], pending = List<(Size, Size)>()
  for _ in 1..max_branches {
    fewest = open[way.size].min_by(groups => groups.size) else return :way(way)
    for group in fewest { pending.push((way.size, group)) }
    (depth, next) = pending.pop() else return :no_way
    way.truncate(depth)
    open.truncate(depth + 1)
    way.push(next)
    open.push(left_after(schema, open[depth], next))
  }

  :ran_out
}

// The options of the values that still need a group, once this one is on.
fn left_after(schema: Schema, options: Options, group: Size) -> Options {
  options
    .filter(groups => not groups.has(group))
    .map(groups => groups.filter(other => not schema.are_rivals(group, other)))
}
