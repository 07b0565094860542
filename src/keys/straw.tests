import colors { ColorSupport }
import ../app { tick_time }
import ../grid { Spot }
import ../player { Player }
import ../screens
import ../shading

test "arrows and letters move the straw, which stops at the edges" {
  var player = Player.new(40, 13, each(ColorSupport.true_color, :no_color))
  expect player.tip() == (20, 5)
  player.press("\x1b[A\x1b[C\x1b[C")
  expect player.tip() == (24, 4)
  player.press("hjj")
  expect player.tip() == (22, 6)
  player.press("K\x1b[1;2D")
  expect player.tip() == (14, 2)
  player.press("HHHKKK")
  expect player.tip() == (0, 0)
  player.press("LLLLLLJJJ")
  expect player.tip() == (39, 9)
}

test "the straw stands out from its background" {
  var player = Player.new(40, 13)
  run = player.screen.runs()[5].first_where(run => run.text.contains("◉")) else panic("no straw")
  expect run.style.color == :rgb(48, 40, 88) and run.style.background == :rgb(255, 255, 255)
}

test "the straw's shaft is a thin line that shows on the foam's own color" {
  // At first the foam is nearly all gaps.
  var player = Player.new(40, 13)
  player.pause(tick_time * each(0, 120))
  player.press(each("", "b"))
  toy = player.toy()
  shades = shading.shade(toy.soap, toy.tints, toy.held)
  for column in 0..37 {
    player.point_at(Spot { x: column, y: 12 })
    rows = player.screen.runs()
    for step in 1..=3 {
      row = 6 - step
      shaft = rows[row].first_where(run => run.text.contains("\u{2571}")) else panic("no shaft")
      :rgb(red, green, blue) = shaft.style.background else panic("it has no background")
      behind = shading.Rgb { red, green, blue }
      expect [0, 1].any(half => shades[2 * row + half][column + step] == behind)
      expect not shaft.style.bold
        and shaft.style.color is :rgb(r, g, b)
        and screens.distance(colors.rgb(r, g, b), colors.rgb(red, green, blue)) >= 0.25
    }
  }
}
