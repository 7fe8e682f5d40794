// Works out the layout for a changed tree, and what that means for each category's listings.
part of layout

import ./flags { take_no_more_room }
import ./schema { is_used_in_both }
import ./tags { max_tag }

pub type Migration {
  // The layout to use once the listings have been converted.
  pub readonly layout: Layout,
  pub readonly moves: List<Move>,
  before: Layout,
  // Indexed by the categories of `before`.
  plans: List<Plan>,
}

pub data Move { attribute: Text, from: Size, to: Size }

// `transfer` holds the category that the listings go to.
type Plan = unchanged | removed | patch(Patch) | transfer(Size)

// Lays out a changed tree, with as few moves as the search can manage. Attributes, groups and
// categories are matched with the present ones by name.
//
// A flexible record grows if that saves a move, and never shrinks. A fixed one takes more moves
// instead. Without `sizing`, the present one applies.
//
// `merges` sends all the listings of a present category to another in the new tree, as for one
// that's renamed or removed.
pub fn Layout.evolve(
  self,
  tree: Tree,
  sizing: Sizing? = none,
  merges: Map<Text, Text> = Map(),
) -> Migration fails TreeError | LayoutError {
  // Whatever this layout's history, only a size that's too small afresh is refused.
  claim if fails LayoutError.does_not_fit(named) and Layout.new(tree) returns fresh {
    (sizing else @sizing) is :fixed(size) and size < named <= fresh.record_size
  }

  claim if fails LayoutError.out_of_tags { tree.categories.size > @tags_left() }
  claim if succeeds {
    result.layout.tree() == tree and match sizing else @sizing {
      :fixed(size) => result.layout.sizing == :fixed(size) and result.layout.record_size == size
      :flexible => result.layout.sizing == :flexible and result.layout.record_size >= @record_size
    }
  }

  schema = Schema.new(tree, @schema.attributes)
  var targets = @schema.scopes.map(scope => schema.find_category(scope.name))
  for from, to in merges { targets[@schema.category_id(from)] = schema.category_id(to) }

  var after = @rearranged(schema, sizing else @sizing)
  plans = List.filled_by(targets.size, from => match targets[from] {
    some(to) => @plan(from, after, to)
    none => Plan.removed
  })

  kept_tags = after.schema.scopes.map(scope => {
    from = try @schema.find_category(scope.name)
    if plans[from] is :unchanged { some(@tags.by_category[from]) } else { none }
  })

  after.tags = @tags.following(kept_tags) else fail LayoutError.out_of_tags
  Migration { moves: @moves_to(after), layout: after, before: self, plans }
}

pub spec fn Layout.tags_left(self) -> Int { max_tag - @tags.last() }

// The present categories whose listings have to be converted. All others are valid as they are.
pub fn Migration.affected_categories(self) -> List<Str> {
  var names = List<Str>()
  for category, plan in @plans {
    if plan is not :unchanged { names.push(@before.schema.scopes[category].name) }
  }

  names
}

// The next layout, except that its tags are provisional.
fn Layout.rearranged(self, take schema: Schema, sizing: Sizing) -> Layout
    fails TreeError | LayoutError {
  flags = @flags.following(@schema, schema)
  graph = Graph.of(schema)
  homes = @homes_in(graph.widths)
  overhead = tag_size + flags.byte_count
  offsets = match sizing {
    :flexible => packing.repack_growing(graph, homes, max(0, @record_size - overhead))
    :fixed(size) => packing.repack_within(graph, homes, size - overhead) catch no_room {
      // What a search finds depends on the attributes' ids, and those depend on this layout's
      // history. So a fresh layout, which has its own ids, may still fit.
      fresh = Layout.new(schema.tree)
      if fresh.record_size > size {
        fail LayoutError.does_not_fit(min(overhead + no_room.smallest, fresh.record_size))
      }

      proof take_no_more_room(flags, schema, fresh.flags, fresh.schema)
      packing.repack_from(graph, homes, size - overhead, fresh.offsets_by_name(schema))
    }
  }

  needed = overhead + packing.size_of(graph, offsets)
  record_size = if sizing is :fixed(size) { size } else { max(needed, @record_size) }
  slots = checked_slots(schema, offsets)
  tags = Tags.first(schema.scopes.size) else fail LayoutError.out_of_tags
  Layout { record_size, sizing, schema, slots, flags, tags }
}

// The present offsets, not counting the tag, of the attributes that need room both now and next.
fn Layout.homes_in(self, next_widths: [Size]) -> Offsets {
  widths = @schema.widths()
  List.filled_by(next_widths.size, id => {
    is_in_both = id < widths.size and widths[id] > 0 and next_widths[id] > 0
    if is_in_both { Size(@slots[id].offset - tag_size) } else { none }
  })
}

// The present offsets, not counting the tag, under the ids of another schema of the same tree.
fn Layout.offsets_by_name(self, other: Schema) -> Offsets fails TreeError {
  proved require other.tree == @schema.tree
  claim succeeds and result.size == other.attributes.size and every id, it in other.attributes {
    match result[id] {
      some(start) => tag_size + start + it.kind.width() <= @record_size - @flags.byte_count
      none => not other.is_used(id)
    }
  }

  widths = other.widths()
  List.filled_by(widths.size, id => {
    if widths[id] == 0 { return none }
    proof is_used_in_both(other, @schema, id)
    Size(@slots[@schema.attribute_id(other.attributes[id].name)].offset - tag_size)
  })
}

fn Layout.moves_to(self, after: Layout) -> List<Move> {
  widths = after.schema.widths()
  packing.moved(@homes_in(widths), after.homes_in(widths)).map(id => Move {
    attribute: @name_of(id),
    from: @slots[id].offset,
    to: after.slots[id].offset,
  })
}

fn Layout.plan(self, from: Size, after: Layout, to: Size) -> Plan {
  if not @keeps_groups(from, after, to) { return :transfer(to) }
  if @keeps_bytes(from, after, to) { :unchanged } else { :patch(Patch.new(self, from, after, to)) }
}

// Whether a record means the same in both layouts. New flags have to fit in the spare bits of the
// category's last flag byte, because nothing may depend on a byte that the category didn't use.
fn Layout.keeps_bytes(self, from: Size, after: Layout, to: Size) -> Bool {
  old_flags = @flags.by_category[from]
  new_flags = after.flags.by_category[to]
  scope = @schema.scopes[from]
  @record_size == after.record_size
    and scope.name == after.schema.scopes[to].name
    and old_flags == new_flags.first_items(old_flags.size)
    and old_flags.size.ceil_div(8) == new_flags.size.ceil_div(8)
    and scope.attributes.iter().all(id => @slots[id] == after.slots[id])
}

// Whether it's certain that no listing will have two rival groups on, or need another group for a
// value that it keeps.
fn Layout.keeps_groups(self, from: Size, after: Layout, to: Size) -> Bool {
  old_scope = @schema.scopes[from]
  new_scope = after.schema.scopes[to]
  var optional = copy new_scope.attributes
  optional.remove_all(new_scope.core)
  if optional.has_any(old_scope.core) { return false }

  var kept = List<(Size, Size)>()
  for old_group in old_scope.groups {
    var stranded = copy @schema.groups[old_group].attributes
    stranded.retain_all(optional)
    name = @schema.groups[old_group].name
    if after.schema.find_group(name) is some(new_group) and new_scope.groups.has(new_group) {
      stranded.remove_all(after.schema.groups[new_group].attributes)
      kept.push((old_group, new_group))
    }

    if not stranded.is_empty() { return false }
  }

  kept.all(
    a => kept.all(b => @schema.are_rivals(a.0, b.0) or not after.schema.are_rivals(a.1, b.1))
  )
}
