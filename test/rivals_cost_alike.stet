// However groups are made rivals, changing and loading a history cost about what they do with none.
import sharedslots { History, Layout }
import ../bench/makes { Shape, add_child }

const shapes: List<Shape> = [
  Shape { own: 3 },
  Shape { own: 3, choices: 2 },
  Shape { own: 3, choices: 20 },
  Shape { own: 2, common: 10 },
  Shape { common: 30 },
  Shape { groups: 300, own: 1 },
  Shape { groups: 30, own: 10 },
]

// It's the best of a few runs, since the machine may be busy.
fn time_for(shape: Shape) -> Duration {
  var tree = shape.tree(children: 60)
  first = History.new(Layout.new(tree))
  add_child(edit tree)
  var best = 1h
  for _ in 0..3 {
    var history = copy first
    start = Clock.monotonic()
    _ = history.change(tree)
    _ = History.from_json(history.to_json())
    best = min(best, Clock.monotonic() - start)
  }

  best
}

fn main() -> u8 {
  var status: u8 = 0
  for shape in shapes {
    (rivals, plain) = (time_for(shape), time_for(Shape { ..shape, choices: 0 }))
    Console.print("{shape}: {rivals} with rivals, and {plain} without")
    if rivals > plain * 3 + 100ms { status = 1 }
  }

  status
}
