import random
import ./samples { classifieds, mutate, random_tree }

test "a layout that's been saved and loaded evolves just as the original does" (seed: u64) {
  var rng = random.new(seed)
  var tree = random_tree(edit rng)
  layout = Layout.new(random_tree(edit rng)).evolve(tree).layout
  loaded = Layout.from_json(layout.to_json())
  expect loaded.to_json() == layout.to_json()
  mutate(edit tree, edit rng)
  expect loaded.evolve(tree).layout.to_json() == layout.evolve(tree).layout.to_json()
}

fn refusal_after(damage: fn(edit SavedLayout)) -> Text? {
  var saved = json.decode_saved<SavedLayout>(Layout.new(classifieds()).to_json())
  damage(edit saved)
  _ = Layout.from_json(json.encode(saved)) catch e { return e.reason }
  none
}

test "a saved layout whose attributes overlap is refused" {
  expect refusal_after((edit saved) => saved.offsets[1] = saved.offsets[0])
    == "attributes that can appear together share a byte"
}

test "a saved layout whose attributes overlap the tag or the flags is refused" {
  reason = "its attributes aren't all between the tag and the flags"
  expect refusal_after((edit saved) => saved.offsets[0] = 2) == reason
  expect refusal_after((edit saved) => saved.record_size -= 1) == reason
}

test "a saved layout with a part that's missing or wrong is refused" {
  reason = refusal_after((edit saved) => match each(0..9) {
    0 => saved.offsets.clear()
    1 => saved.attributes.clear()
    2 => saved.tags.clear()
    3 => saved.flags.clear()
    4 => saved.flags[0] = [:attribute(99)]
    5 => saved.flags[0].push(:attribute(0))
    6 => saved.tags[0] = saved.tags[1]
    7 => saved.last_tag = 1
    else => saved.sizing = :fixed(99)
  })

  expect reason == "its parts don't match its tree"
  expect Layout.from_json("[]") fails DamagedLayout { .. }
}
