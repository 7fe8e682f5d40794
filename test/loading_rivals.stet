// A history with 100 rivals that 500 categories inherit loads within 10 seconds.
import sharedslots { History, Layout }
import ../bench/makes { Shape, add_child }

fn main() -> u8 {
  var tree = Shape { own: 3 }.tree(children: 500)
  var history = History.new(Layout.new(tree))
  for _ in 0..11 {
    add_child(edit tree)
    _ = history.change(tree)
  }

  saved = history.to_json()
  start = Clock.monotonic()
  loaded = History.from_json(saved)
  time = Clock.monotonic() - start
  Console.print("loaded {loaded.current_version()} versions in {time}")
  if time < 10s and loaded.to_json() == saved { 0 } else { 1 }
}
