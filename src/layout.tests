import random
import ./samples { category_in, classifieds, mutate, random_tree, renamed }

test "a layout that's been saved and loaded evolves just as the original does" (seed: u64) {
  var rng = random.new(seed)
  var tree = random_tree(edit rng)
  layout = Layout.new(random_tree(edit rng)).evolve(tree).layout
  loaded = Layout.from_json(layout.to_json())
  expect loaded.to_json() == layout.to_json()
  mutate(edit tree, edit rng)
  expect loaded.evolve(tree).layout.to_json() == layout.evolve(tree).layout.to_json()
}

fn refusal_after(damage: fn(edit SavedLayout)) -> Text? {
  var saved = json.decode_saved<SavedLayout>(Layout.new(classifieds()).to_json())
  damage(edit saved)
  _ = Layout.from_json(json.encode(saved)) catch e { return e.reason }
  none
}

test "a saved layout whose attributes overlap is refused" {
  expect refusal_after((edit saved) => saved.offsets[1] = saved.offsets[0])
    == "attributes that can appear together share a byte"
}

test "a saved layout whose attributes overlap the tag or the flags is refused" {
  reason = "its attributes aren't all between the tag and the flags"
  expect refusal_after((edit saved) => saved.offsets[0] = 2) == reason
  expect refusal_after((edit saved) => saved.record_size -= 1) == reason
}

test "a saved layout with a part that's missing or wrong is refused" {
  reason = refusal_after((edit saved) => match each(0..10) {
    0 => saved.offsets.clear()
    1 => saved.attributes.clear()
    2 => saved.tags.clear()
    3 => saved.flags.clear()
    4 => saved.flags[0] = [:attribute(99)]
    5 => saved.flags[0].push(:attribute(0))
    6 => saved.tags[0] = saved.tags[1]
    7 => saved.last_tag = 1
    8 => saved.attributes[0].is_superseded = true
    else => saved.sizing = :fixed(99)
  })

  expect reason == "its parts don't match its tree"
  expect Layout.from_json("[]") fails DamagedLayout { .. }
}

// Homes lose their postcodes and motorbikes are merged away, and then the record grows.
fn three_versions() -> History {
  var tree = classifieds()
  var history = History.new(Layout.new(tree, :fixed(24)))
  category_in(edit tree, "homes").attributes = ["bedrooms"]
  tree.attributes.retain(it => it.name != "postcode")
  tree.categories.retain(it => it.name != "motorbikes")
  _ = history.change(tree, merges: Map.of_pairs([("motorbikes", "vehicles")]))
  _ = history.change(tree, :fixed(32))
  history
}

// The checksum is made to match, so that the other checks have to find the damage.
fn history_refusal_after(damage: fn(edit SavedHistory)) -> Text? {
  var saved = three_versions().saved()
  damage(edit saved)
  _ = History.from_json(saved.with_checksum()) catch e { return e.reason }
  none
}

test "a saved history with a damaged layout or a wrong number is refused" {
  expect history_refusal_after((edit saved) => saved.oldest.tags.clear())
    == "version 1: its parts don't match its tree"
  expect history_refusal_after((edit saved) => saved.changes[1].layout.offsets[0] = 2)
    == "version 3: its attributes aren't all between the tag and the flags"
  expect history_refusal_after((edit saved) => saved.oldest_version = 0)
    == "its versions are numbered from 0"
}

test "a saved history whose versions are missing, out of order or unrelated is refused" {
  reason = history_refusal_after((edit saved) => match each(0..4) {
    0 => saved.changes.remove_range(0, 1)
    1 => saved.changes.reverse()
    2 => saved.changes[0].layout = Layout.new(saved.changes[0].layout.tree, :fixed(24)).saved()
    else => saved.oldest = saved.changes[1].layout
  })

  expect reason == "version 2 can't follow the one before"
}

test "a saved change that evolving couldn't have made is refused" {
  reason = history_refusal_after((edit saved) => {
    edit change = saved.changes[0]
    match each(0..9) {
      // Homes keep their tag though they've changed, or take the one that motorbikes had.
      0 => change.layout.tags[3] = saved.oldest.tags[4]
      1 => change.layout.tags[3] = saved.oldest.tags[3]
      2 => change.layout.last_tag += 1
      // The cars' doors move, or their flags do, or their listings do, and they keep their tag.
      3 => change.layout.offsets[4] = 20
      4 => change.layout.flags[2].reverse()
      5 => change.merges["cars"] = "vehicles"
      6 => change.merges["boats"] = "cars"
      7 => change.merges["motorbikes"] = "boats"
      // The id of the postcode comes to mean another attribute.
      else => change.layout.attributes[7].name = "garden"
    }
  })

  expect reason == "version 2 can't follow the one before"
}

test "a saved change whose renames don't match its layouts is refused" {
  renames = Map<Text, Text>.of_pairs([("doors", "hatches")])
  var history = History.new(Layout.new(classifieds()))
  _ = history.change(renamed(classifieds(), renames), renames: renames)
  var saved = history.saved()
  edit change = saved.changes[0]
  match each(0..4) {
    0 => change.renames.clear()
    1 => change.renames["doors"] = "price"
    2 => change.renames["sails"] = "hatches"
    else => change.renames = Map.of_pairs([("bedrooms", "hatches")])
  }

  expect History.from_json(saved.with_checksum()) fails DamagedHistory {
    reason: "version 2 can't follow the one before",
  }
}

test "a saved history in which a flexible record shrinks is refused" {
  reason = history_refusal_after((edit saved) => {
    saved.changes[1].layout.sizing = :flexible
    saved.changes[1].layout.record_size = 23
  })

  expect reason == "version 3 can't follow the one before"
}

test "a saved history keeps offsets that this release's search wouldn't choose" {
  var saved = three_versions().saved()
  saved.changes[1].layout.offsets[4] = 29
  history = History.from_json(saved.with_checksum())
  expect history.layout.offset_of(history.layout.attribute("doors")) == 29
  expect (try history.migration_to(3)).moves.map(move => (move.attribute, move.to))
    == [("doors", 29)]
}
