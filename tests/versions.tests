import sharedslots { DamagedHistory, History, Layout, LayoutError, TreeError }
import ../src/samples { category_in, classifieds }
import ./site { Saving, first_tree, four_versions, layout_in }

test "a history starts from any layout, as version 1" {
  saved = Layout.new(first_tree()).evolve(classifieds()).layout.to_json()
  history = History.new(Layout.from_json(saved))
  expect history.oldest_version == 1 and history.current_version() == 1
  expect history.layout.to_json() == saved and layout_in(history, 1).to_json() == saved
  expect history.migration_to(1) is none
}

test "a change adds a version with the layout, moves and affected categories of evolving" {
  var tree = classifieds()
  first = Layout.new(tree)
  var history = History.new(first)
  category_in(edit tree, "homes").attributes.push("mileage")
  merges = Map<Text, Text>.of_pairs([("motorbikes", "vehicles")])
  evolved = first.evolve(tree, :fixed(32), merges)
  returned = history.change(tree, :fixed(32), merges)
  each(Saving.all).after_step(edit history)
  expect history.current_version() == 2 and not evolved.moves.is_empty()
  for migration in [returned, try history.migration_to(2)] {
    expect migration.layout.to_json() == evolved.layout.to_json()
    expect migration.moves == evolved.moves
    expect migration.affected_categories() == evolved.affected_categories()
  }

  expect history.layout.to_json() == evolved.layout.to_json()
  expect layout_in(history, 1).to_json() == first.to_json()
}

test "a refused change adds nothing" {
  var history = four_versions(each(Saving.all))
  expect history.change(first_tree(), :fixed(4)) fails LayoutError.does_not_fit(_)
  merges = Map<Text, Text>.of_pairs([("boats", "cars")])
  expect history.change(first_tree(), merges: merges) fails TreeError.undeclared(_)
  expect history.current_version() == 4 and history.layout.record_size == 24
}

test "going back to an earlier tree is one more version" {
  var history = four_versions(each(Saving.all))
  first = layout_in(history, 1)
  _ = history.change(first_tree(), :fixed(16))
  expect history.current_version() == 5 and history.layout.tree() == first.tree()
  expect history.layout.category_of(first.new_listing("vans")) fails :unknown_tag
  expect layout_in(history, 4).record_size == 24
}

test "a version that the history doesn't have has no layout and no migration" {
  history = four_versions(each(Saving.all))
  version = each(Int.min_value(), 0, 5, Int.max_value())
  expect history.layout_of(version) is none and history.migration_to(version) is none
}

test "a history that's saved and loaded has the very same layouts" {
  (kept, loaded) = (four_versions(:in_memory), four_versions(:reloaded))
  expect loaded.to_json() == kept.to_json()
  for version in 1..=4 {
    expect layout_in(loaded, version).to_json() == layout_in(kept, version).to_json()
  }
}

test "a saved history is refused if any byte is changed, or it's cut short" {
  saved = four_versions(:in_memory).to_json()
  for at in 0..saved.size {
    var damaged = copy saved.bytes
    damaged[at] ^= 1
    expect History.from_json(damaged) fails DamagedHistory { .. }
    expect History.from_json(saved.bytes[..at]) fails DamagedHistory { .. }
  }

  expect History.from_json(saved.replace(`"vans":"cars"`, `"vans":"homes"`)) fails DamagedHistory {
    reason: "its checksum doesn't match",
  }
}
