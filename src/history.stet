// Remembers a layout's changes, so that a listing of any age can be brought up to date.
part of layout

pub type Version = Int where it >= 1

pub type History {
  pub readonly oldest_version: Version,
  // The changes since the oldest version, in order. Each holds the layout that it started from.
  migrations: List<Migration>,
  // The layout of the current version.
  pub readonly layout: Layout,
}
  claim every at, migration in @migrations {
    identical(migration.layout, layout_among(@migrations, @layout, at + 1))
  }

spec fn layout_among(migrations: [Migration], current: Layout, at: Int) -> Layout {
  if 0 <= at < migrations.size { migrations[at].before } else { current }
}

// The layout becomes version 1.
pub fn History.new(take layout: Layout) -> History {
  History { oldest_version: 1, migrations: [], layout }
}

pub fn History.current_version(self) -> Version { @oldest_version + @migrations.size }

// Adds the next version, which is what `evolve` makes of the current one.
pub fn History.change(
  edit self,
  tree: Tree,
  sizing: Sizing? = none,
  merges: Map<Text, Text> = Map(),
  renames: Map<Text, Text> = Map(),
) -> Migration fails TreeError | LayoutError {
  claim if fails { identical(self, old self) }
  claim if (old @layout).evolve(tree, sizing, merges, renames) returns evolved {
    succeeds and identical(result, evolved)
  }

  claim if succeeds {
    (old @layout).evolve(tree, sizing, merges, renames) returns _ and @extends(old self, result)
  }

  migration = @layout.evolve(tree, sizing, merges, renames)
  @add(migration)
  migration
}

// This history is the earlier one, with the migration as one more version.
pub spec fn History.extends(self, earlier: History, migration: Migration) -> Bool {
  @oldest_version == earlier.oldest_version
    and identical(@migrations, earlier.migrations + [migration])
    and identical(migration.before, earlier.layout)
    and identical(@layout, migration.layout)
}

fn History.add(edit self, take migration: Migration) {
  proved require identical(migration.before, @layout)

  @layout = migration.layout
  @migrations.push(migration)
}

pub data CannotForget { current_version: Version }

CannotForget is Shown {
  fn text(self) -> Text {
    "version {@current_version} is current, and can't be forgotten"
  }
}

// The versions that are left keep their numbers. The current layout remembers which tags have been
// used, so a listing that only forgotten versions accept is refused from then on.
pub fn History.forget_before(edit self, version: Int) fails CannotForget {
  claim fails == (version > (old self).current_version())
  claim if fails { identical(self, old self) }
  claim if succeeds {
    @oldest_version == max(version, old @oldest_version) and @is_end_of(old self)
  }

  if version > @current_version() { fail CannotForget { current_version: @current_version() } }
  if version <= @oldest_version { return }
  @migrations.remove_range(0, version - @oldest_version)
  @oldest_version = version
}

// This history has the last versions of the whole one, under the same numbers.
pub spec fn History.is_end_of(self, whole: History) -> Bool {
  forgotten = @oldest_version - whole.oldest_version
  0 <= forgotten <= whole.migrations.size
    and identical(@migrations, whole.migrations[forgotten..])
    and identical(@layout, whole.layout)
}

// Returns none if the history doesn't have this version.
pub fn History.layout_of(self, version: Int) -> read Layout? {
  spec at = version - @oldest_version
  claim match result {
    some(layout) =>
      0 <= at <= @migrations.size and identical(layout, layout_among(@migrations, @layout, at))
    none => at < 0 or at > @migrations.size
  }

  if not (@oldest_version <= version <= @current_version()) { return none }
  @layout_at(version - @oldest_version)
}

// The change that made this version, with its moves and affected categories. Returns none unless
// the history has both this version and the one before.
pub fn History.migration_to(self, version: Int) -> read Migration? {
  if version <= @oldest_version { return none }
  @migrations.get(version - @oldest_version - 1)
}

// `at` counts from the oldest version.
fn History.layout_at(self, at: Size) -> read Layout {
  require at <= @migrations.size

  if at < @migrations.size { @migrations[at].before } else { @layout }
}
