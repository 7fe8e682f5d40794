// What a conversion has to make of a record, for the claims about it, and what follows from that.
part of layout

// Whether the record is a listing of the new layout, or a blank.
pub spec fn Migration.is_done(self, record: [u8]) -> Bool { not @layout.is_unreadable(record) }

spec fn Migration.route(self, from: Size, to: Size) -> Route {
  require from < @before.schema.scopes.size and to < @layout.schema.scopes.size

  Route { before: @before, from, after: @layout, to }
}

// `after` is what `record` has to become, if that's a listing of the old layout. It has each value
// that its new category has an attribute for, and no other.
pub spec fn Migration.converts(self, record: [u8], after: [u8]) -> Bool {
  opaque
  if @before.category_at(record) is some(from) and @before.is_sound(record, from) {
    @targets[from] is some(to)
      and @route(from, to).carries(record, after)
      and @route(from, to).carries_groups(record, after, [])
  }
}

// If the record needs converting, none of its misplaced values can come with it.
pub spec fn Migration.leaves_misplaced(self, record: [u8]) -> Bool {
  opaque
  if not @is_done(record) and @before.category_at(record) is some(from) {
    @targets[from] is some(to) and @route(from, to).leaves_misplaced(record)
  }
}

// Whether the record is a listing whose category is still there, whose values fit their new kinds,
// and whose groups can stay as they are.
pub spec fn Migration.is_plain_to_convert(self, record: [u8]) -> Bool {
  @before.category_at(record) is some(from)
    and @before.is_sound(record, from)
    and @targets[from] is some(to)
    and @route(from, to).values_fit(record)
    and @route(from, to).needs_no_new_group(record, [])
    and @route(from, to).keeps_no_rivals(record, [])
}

// A listing that missed its conversion is refused, unless it reads just as it would have after one.
pub proof fn is_never_misread(migration: Migration, record: [u8]) {
  spec (before, after) = (migration.before, migration.layout)
  claim if before.is_outdated(record) { after.is_outdated(record) }
  claim if after.is_outdated(record) { after.is_unreadable(record) }
  claim if before.is_listing(record) {
    after.is_outdated(record) or migration.converts(record, record)
  }

  if before.category_at(record) is some(from)
      and before.is_sound(record, from)
      and migration.plans[from] is :unchanged {
    if migration.targets[from] is some(to) { migration.route(from, to).needs_no_conversion(record) }
  }
}

proof fn can_stay(migration: Migration, record: [u8]) {
  require migration.is_done(record)
  claim migration.converts(record, record) and not migration.before.is_outdated(record)

  is_never_misread(migration, record)
}

// A converted listing has no group on whose name was that of a rival of one of its groups.
pub proof fn gains_no_rival(
  migration: Migration,
  record: [u8],
  converted: [u8],
  had: Size,
  rival: Size,
) {
  spec (before, after) = (migration.before, migration.layout)

  require migration.converts(record, converted), before.is_listing(record)
  require before.tree().are_rivals(had, rival)

  spec groups = before.tree().groups
  claim before.groups_of(record) returns was
    and after.groups_of(converted) returns now
    and not (was.has(groups[had].name) and now.has(groups[rival].name))

  groups_are_as_tree_says(before)
  if before.category_at(record) is some(from) and before.is_on(record, from, had) {
    prove not before.is_on(record, from, rival)
    prove before.has_rival_on(record, from, before.schema.groups[rival].name)
    prove after.category_at(converted) is some(to) and every group, it in after.schema.groups {
      if it.name == groups[rival].name { not after.is_on(converted, to, group) }
    }
  }
}
