// A store of 100,000 cars that each need one of 100 rivals is refused within 10 seconds.
import sharedslots { History, Layout, StoreError }
import ../bench/makes { Shape }

const car_count = 100_000

fn main() -> u8 {
  var tree = Shape { common: 3 }.tree(children: 0)
  names = copy tree.groups[0].attributes
  tree.categories[0].attributes.extend(names)

  layout = Layout.new(tree)
  var car = layout.new_listing("cars"), records = List<u8>(), history = History.new(layout)
  for name in names { layout.set(edit car, layout.attribute(name), :integer(7)) }
  for _ in 0..car_count { records.extend(car) }
  tree.categories[0].attributes = ["price"]
  _ = history.change(tree)

  start = Clock.monotonic()
  _ = history.update_all(edit records, layout.record_size) catch StoreError.refused(refused) {
    time = Clock.monotonic() - start
    Console.print("refused {refused.size} cars in {time}")
    is_right = refused.map(it => it.index) == List.filled_by(car_count, index => index)
      and refused.all(it => it.refusal.reason == :needs_group(names[0]))
    return if is_right and time < 10s { 0 } else { 1 }
  }

  Console.print("the store wasn't refused")
  1
}
