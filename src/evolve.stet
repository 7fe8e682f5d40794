// Works out the layout for a changed tree, and what that means for each category's listings.
part of layout

import ./flags { take_no_more_room }
import ./schema { is_used_in_both, keeps_ids }
import ./tags { can_be_kept }

pub type Migration {
  // The layout to use once the listings have been converted.
  pub readonly layout: Layout,
  pub readonly moves: List<Move>,
  before: Layout,
  // Indexed by the categories of `before`.
  plans: List<Plan>,
  // The category that each one's listings go to, or none if it's been removed.
  targets: List<Size?>,
  renames: Map<Text, Text>,
}
  claim @plans.size == @before.schema.scopes.size and @targets.size == @plans.size
  claim keeps_ids(@before.schema.attributes, @layout.schema.attributes, @renames)
  claim are_suitable(@plans, @before, @layout, @targets)
  claim keeps_just_unchanged_tags(@plans, @before.tags, @layout.tags, @targets)

spec fn are_suitable(plans: [Plan], before: Layout, after: Layout, targets: [Size?]) -> Bool {
  opaque
  targets.size == plans.size
    and plans.size == before.schema.scopes.size
    and every from, plan in plans {
      match targets[from] {
        some(to) => to < after.schema.scopes.size and plan.suits(before.side(from), after.side(to))
        none => plan is :removed
      }
    }
}

// Of the tags that have been issued so far, only those of unchanged categories are still in use.
spec fn keeps_just_unchanged_tags(
  plans: [Plan],
  before: Tags,
  after: Tags,
  targets: [Size?],
) -> Bool {
  after.last() >= before.last() and every tag in 0..=before.last() {
    after.category(tag)
      == if before.category(tag) is some(from) and plans.get(from) is some(:unchanged) {
        targets.get(from) else none
      } else {
        none
      }
  }
}

pub data Move { attribute: Text, from: Size, to: Size }

// Lays out a changed tree, with as few moves as the search can manage. Attributes, groups and
// categories are matched with the present ones by name.
//
// A flexible record grows if that saves a move, and never shrinks. A fixed one takes more moves
// instead. Without `sizing`, the present one applies.
//
// `merges` sends all the listings of a present category to another in the new tree, as for one
// that's renamed or removed. `renames` gives a present attribute its name in the new tree, and it
// keeps its id and its values.
pub fn Layout.evolve(
  self,
  tree: Tree,
  sizing: Sizing? = none,
  merges: Map<Text, Text> = Map(),
  renames: Map<Text, Text> = Map(),
) -> Migration fails TreeError | LayoutError {
  // Whatever this layout's history, only a size that's too small afresh is refused.
  claim if fails LayoutError.does_not_fit(named) and Layout.new(tree) returns fresh {
    (sizing else @sizing) is :fixed(size) and size < named <= fresh.record_size
  }

  // Nothing else is refused, given good merges and renames, and enough tags.
  claim if Layout.new(tree) returns fresh
      and @can_merge(tree, merges)
      and @tree().can_rename(tree, renames)
      and tree.categories.size <= @tags_left() {
    succeeds or ((sizing else @sizing) is :fixed(size) and size < fresh.record_size)
  }

  claim if not tree.is_valid() or not @tree().can_rename(tree, renames) { fails TreeError(_) }
  claim if fails LayoutError.out_of_tags { tree.categories.size > @tags_left() }
  claim if succeeds {
    result.layout.tree() == tree and match sizing else @sizing {
      :fixed(size) => result.layout.sizing == :fixed(size) and result.layout.record_size == size
      :flexible => result.layout.sizing == :flexible and result.layout.record_size >= @record_size
    }
  }

  // A category's listings go to the one that `merges` names, or else to the one with its own name.
  claim if succeeds {
    identical(result.before, self)
      and identical(result.renames, renames)
      and every from, scope in @schema.scopes {
        result.targets[from]
          == result.layout.schema.find_category(merges.get(scope.name) else scope.name)
      }
  }

  schema = @schema.following(tree, renames)
  targets = @targets_in(schema, merges)
  @build_migration(@rearranged(schema, sizing else @sizing), targets, renames)
}

// The category of the next schema that each present one's listings go to.
fn Layout.targets_in(self, schema: Schema, merges: Map<Text, Text>) -> List<Size?> fails TreeError {
  claim if @can_merge(schema.tree, merges) { succeeds }
  claim if succeeds {
    result.size == @schema.scopes.size and every from, scope in @schema.scopes {
      result[from] == schema.find_category(merges.get(scope.name) else scope.name)
    }
  }

  var targets = @schema.scopes.map(scope => schema.find_category(scope.name))
  for from, to in merges {
    invariant targets.size == @schema.scopes.size and every category, scope in @schema.scopes {
      targets[category] == schema.find_category(
        if _rest.has(scope.name) { scope.name } else { merges.get(scope.name) else scope.name }
      )
    }

    targets[@schema.category_id(from)] = schema.category_id(to)
  }

  targets
}

// The part of a change that takes no search: it plans the conversions, and gives the draft its
// tags.
fn Layout.build_migration(
  self,
  take draft: Draft,
  take targets: List<Size?>,
  take renames: Map<Text, Text>,
) -> Migration fails LayoutError {
  proved require keeps_ids(@schema.attributes, draft.schema.attributes, renames)
  proved require targets.size == @schema.scopes.size and every target in targets {
    if target is some(to) { to < draft.schema.scopes.size }
  }

  claim if draft.schema.scopes.size <= @tags_left() { succeeds }

  plans = List.filled_by(targets.size, from => match targets[from] {
    some(to) => Plan.new(@side(from), draft.side(to))
    none => Plan.removed
  })

  kept_tags = draft.schema.scopes.map(scope => {
    from = try @schema.find_category(scope.name)
    if plans[from] is :unchanged { some(@tags.by_category[from]) } else { none }
  })

  prove can_be_kept(kept_tags, @tags.last())
  tags = @tags.following(kept_tags) else fail LayoutError.out_of_tags
  after = draft.with_tags(tags)
  Migration { moves: @moves_to(after), layout: after, before: self, plans, targets, renames }
}

// Each merge is from a present category to one in the new tree.
pub spec fn Layout.can_merge(self, tree: Tree, merges: Map<Text, Text>) -> Bool {
  every from, to in merges {
    @tree().categories.any(it => it.name == from) and tree.categories.any(it => it.name == to)
  }
}

pub spec fn Layout.tags_left(self) -> Int { max_tag - @tags.last() }

// The present categories whose listings have to be converted. All others are valid as they are.
pub fn Migration.affected_categories(self) -> List<Str> {
  var names = List<Str>()
  for category, plan in @plans {
    if plan is not :unchanged { names.push(@before.schema.scopes[category].name) }
  }

  names
}

// Searches for the next layout's offsets, starting from this one's.
fn Layout.rearranged(self, take schema: Schema, sizing: Sizing) -> Draft
    fails TreeError | LayoutError {
  flags = @flags.following(@schema, schema)
  graph = Graph.of(schema)
  homes = @homes_in(graph.widths)
  overhead = tag_size + flags.byte_count
  offsets = match sizing {
    :flexible => packing.repack_growing(graph, homes, max(0, @record_size - overhead))
    :fixed(size) => packing.repack_within(graph, homes, size - overhead) catch no_room {
      // What a search finds depends on the attributes' ids, and those depend on this layout's
      // history. So a fresh layout, which has its own ids, may still fit.
      fresh = Layout.new(schema.tree)
      if fresh.record_size > size {
        fail LayoutError.does_not_fit(min(overhead + no_room.smallest, fresh.record_size))
      }

      proof take_no_more_room(flags, schema, fresh.flags, fresh.schema)
      packing.repack_from(graph, homes, size - overhead, fresh.offsets_by_name(schema))
    }
  }

  needed = overhead + packing.size_of(graph, offsets)
  record_size = if sizing is :fixed(size) { size } else { max(needed, @record_size) }
  Draft.packed(record_size, sizing, schema, offsets, flags)
}

// The present offsets, not counting the tag, of the attributes that need room both now and next.
fn Layout.homes_in(self, next_widths: [Size]) -> Offsets {
  widths = @schema.widths()
  List.filled_by(next_widths.size, id => {
    is_in_both = id < widths.size and widths[id] > 0 and next_widths[id] > 0
    if is_in_both { Size(@slots[id].offset - tag_size) } else { none }
  })
}

// The present offsets, not counting the tag, under the ids of another schema of the same tree.
fn Layout.offsets_by_name(self, other: Schema) -> Offsets fails TreeError {
  proved require other.tree == @schema.tree
  claim succeeds and result.size == other.attributes.size and every id, it in other.attributes {
    match result[id] {
      some(start) => tag_size + start + it.kind.width() <= @record_size - @flags.byte_count
      none => not other.is_used(id)
    }
  }

  widths = other.widths()
  List.filled_by(widths.size, id => {
    if widths[id] == 0 { return none }
    proof is_used_in_both(other, @schema, id)
    Size(@slots[@schema.attribute_id(other.attributes[id].name)].offset - tag_size)
  })
}

fn Layout.moves_to(self, after: Layout) -> List<Move> {
  widths = after.schema.widths()
  packing.moved(@homes_in(widths), after.homes_in(widths)).map(id => Move {
    attribute: after.name_of(id),
    from: @slots[id].offset,
    to: after.slots[id].offset,
  })
}
