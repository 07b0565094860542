import ../player { Player }
import ../toys { wait }

test "f pours a batch of one-cell bubbles, which a shake from before doesn't reach" {
  var calm = Player.small(), shaken = Player.small()
  calm.press("f")
  shaken.press("sf")
  expect calm.soap().bubbles.all((_, bubble) => bubble.area == 1)

  calm.pause(tick_time * 10)
  shaken.pause(tick_time * 10)
  expect shaken.soap() == calm.soap()
}

test "a fresh batch replaces the foam, and leaves the straw where it is" {
  var toy = App.new(Window { width: 32, height: 20 }, 1)
  first = copy toy.soap
  wait(edit toy, 80)
  toy.act(:pop, 0s)
  toy.move_straw(:left, 2)
  toy.act(:pour, 0s)
  expect toy.soap.bubbles.size == first.bubbles.size and toy.soap.cells != first.cells
  expect toy.straw == Spot { x: 12, y: 10 }
}

test "a fresh batch isn't watched for the bars of the foam that it replaces" {
  var toy = sliced(40, 24, 5, 1)
  expect toy.bar_watch != Watch.off()
  toy.act(:pour, 0s)
  expect toy.bar_watch == Watch.off()
}
