// Where everything is in a record, for one version of the tree:
//
//   3 bytes     a tag, which gives the category (tags.stet)
//   the middle  the attributes' values, each at its one offset (values.stet)
//   the end     bits for which attributes have values, and which groups are on (flags.stet)
//
// Claims are written with spec functions, which never run. Where this module's code has to ask the
// yes-or-no question of the spec function `x`, it has a `check_x`, which is proved against it.
part draft
part contents
part listing
part masks
part holders
part transfer
part transfer_spec
part evolve
part plan
part convert
part convert_spec
part patch
part saving
part history
part updating
part replaying
part store
part store_spec
part history_saving

import ./flags { Flags }
import ./graph { Graph }
import ./overlap
import ./packing { Offsets }
import ./schema { Schema, Scope }
import ./tags { Tags, max_tag, tag_size }
import ./tree { Tree, TreeError }
import ./values { Slot }

pub type Layout {
  pub readonly record_size: Size,
  pub readonly sizing: Sizing,
  schema: Schema,
  // Indexed by attribute id. The slot of an attribute that's in no category is never used.
  slots: List<Slot>,
  flags: Flags,
  masks: Masks,
  tags: Tags,
}
  claim fit_together(@record_size, @sizing, @schema, @slots, @flags)
  claim @masks.suit(@schema, @flags)
  claim @tags.by_category.size == @schema.scopes.size

spec fn fit_together(
  record_size: Size,
  sizing: Sizing,
  schema: Schema,
  slots: [Slot],
  flags: Flags,
) -> Bool {
  overlap.keeps_apart(schema, slots)
    and flags.suit(schema)
    and lie_within(schema, slots, record_size - flags.byte_count)
    and if sizing is :fixed(size) { record_size == size }
}

// Each attribute has a slot of its own kind, which is clear of the tag and the flags.
spec fn lie_within(schema: Schema, slots: [Slot], flags_start: Int) -> Bool {
  tag_size <= flags_start and slots.size == schema.attributes.size and every id, slot in slots {
    slot.kind == schema.attributes[id].kind
      and if schema.is_used(id) { tag_size <= slot.offset and slot.end() <= flags_start }
  }
}

// A flexible record starts as small as the search can make it. A fixed one has exactly this many
// bytes.
pub type Sizing = flexible | fixed(Size)

// Stands for an attribute in the layout that it came from, and in those that evolve from that one.
// To an earlier layout that never had the attribute, it's one that's in no category.
pub type AttributeId { id: Size }

pub AttributeId is Equal

// `does_not_fit` has the smallest record size that the search found.
pub type LayoutError = does_not_fit(Size) | out_of_tags

LayoutError is Shown {
  fn text(self) -> Text {
    match self {
      :does_not_fit(size) => "the smallest record that was found takes {size} bytes"
      :out_of_tags => "all of the layout's category tags have been used"
    }
  }
}

pub fn Layout.new(tree: Tree, sizing: Sizing = :flexible) -> Layout fails TreeError | LayoutError {
  claim (fails TreeError(_)) == not tree.is_valid()
  claim if succeeds { result.tree() == tree and result.sizing == sizing }

  // The claims on `evolve` speak of the size that a tree gets afresh, so there has to be one.
  claim if tree.is_valid() and tree.categories.size <= max_tag {
    succeeds or (sizing is :fixed(size) and fails LayoutError.does_not_fit(named) and size < named)
  }

  schema = Schema.new(tree)
  tags = Tags.first(schema.scopes.size) else fail LayoutError.out_of_tags
  flags = Flags.first(schema)
  graph = Graph.of(schema)
  offsets = packing.pack(graph)
  needed = tag_size + packing.size_of(graph, offsets) + flags.byte_count
  Draft.packed(sizing.record_size_for(needed), sizing, schema, offsets, flags).with_tags(tags)
}

fn Sizing.record_size_for(self, needed: Size) -> Size fails LayoutError {
  match self {
    :flexible => needed
    :fixed(size) => if needed <= size { size } else { fail :does_not_fit(needed) }
  }
}

pub fn Layout.tree(self) -> Tree { @schema.tree }

// Look an attribute up once, and use its id for every listing.
pub fn Layout.attribute(self, name: Str) -> AttributeId fails TreeError {
  claim succeeds == any it in @tree().attributes { it.name == name }
  claim if succeeds {
    @knows(result) and @name(result) == name and not @is_superseded(result)
  }

  AttributeId { id: @schema.attribute_id(name) }
}

// Whether the id is one of this layout's, and not from a later one.
pub spec fn Layout.knows(self, attribute: AttributeId) -> Bool {
  attribute.id < @schema.attributes.size
}

pub spec fn Layout.name(self, attribute: AttributeId) -> Str {
  if @knows(attribute) { @schema.attributes[attribute.id].name } else { "" }
}

// Whether the attribute was removed, and a rename then gave its name to another.
pub spec fn Layout.is_superseded(self, attribute: AttributeId) -> Bool {
  @knows(attribute) and @schema.attributes[attribute.id].is_superseded
}

// Counts from the start of the record. It's none if no category has the attribute.
pub fn Layout.offset_of(self, attribute: AttributeId) -> Size? {
  claim never panics

  is_used = @schema.scopes.any(scope => scope.attributes.has(attribute.id))
  if is_used { @slots[attribute.id].offset } else { none }
}

// Whether some listing can have both attributes.
pub fn Layout.can_appear_together(self, a: AttributeId, b: AttributeId) -> Bool {
  claim never panics
  claim if @knows(a) and @knows(b) {
    result
      == (not @is_superseded(a)
        and not @is_superseded(b)
        and @tree().can_appear_together(@name(a), @name(b)))
  }

  // No category has a superseded attribute. Saying so speeds the proof up.
  prove every category, scope in @schema.scopes {
    every id, it in @schema.attributes {
      if it.is_superseded { not scope.attributes.has(id) }
    }
  } by {
    scope_follows_tree(@schema, category)
  }

  prove every category, scope in @schema.scopes {
    if @knows(a) and @knows(b) and not @is_superseded(a) and not @is_superseded(b) {
      overlap.meet(@schema, scope, a.id, b.id)
        == @tree().brings_together(category, @name(a), @name(b))
    }
  } by {
    overlap.meets_as_tree_says(@schema, category, a.id, b.id)
  }

  @schema.scopes.any(scope => {
    scope.attributes.has(a.id)
      and scope.attributes.has(b.id)
      and overlap.can_meet(@schema, scope, a.id, b.id)
  })
}
