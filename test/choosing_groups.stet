// Settling a listing among 100 groups is quick enough for 100,000 listings in 10 seconds, whether
// it ends in a refusal or in a group that's turned on.
import sharedslots { Attribute, Category, Group, Layout, Tree }

// How the values x and y are spread over the groups.
type Spread = all_have_both | two_choices | no_rivals | one_has_both | none_has_both

fn group(spread: Spread, i: Size) -> Group {
  half = if i % 2 == 0 { "x" } else { "y" }
  has_both = spread is :all_have_both | :no_rivals or (spread is :one_has_both and i == 0)
  choice: Text? = match spread {
    :two_choices => half
    :no_rivals => none
    :all_have_both | :one_has_both | :none_has_both => "make"
  }

  Group { name: "g{i}", attributes: if has_both { ["x", "y"] } else { [half] }, choice }
}

// It's the best of several runs, since the machine may be busy.
fn time_for_one(spread: Spread) -> Duration {
  groups = List.filled_by(100, i => group(spread, i))
  layout = Layout.new(Tree {
    attributes: ["x", "y"].map(name => Attribute { name, kind: :uint16 }),
    groups,
    categories: [
      Category { name: "plain", attributes: ["x", "y"] },
      Category { name: "grouped", groups: groups.map(it => it.name) },
    ],
  })

  var listing = layout.new_listing("plain"), best = 1h
  for name in ["x", "y"] {
    layout.set(edit listing, layout.attribute(name), :integer(7))
  }

  for _ in 0..10 {
    start = Clock.monotonic()
    for _ in 0..200 {
      var record = copy listing
      layout.change_category(edit record, "grouped") catch _ {}
    }

    best = min(best, Clock.monotonic() - start)
  }

  best / 200
}

fn main() -> u8 {
  var status: u8 = 0
  for spread in Spread.all {
    time = time_for_one(spread)
    Console.print("{spread}: {time} for each listing")
    if time > 100us { status = 1 }
  }

  status
}
