import ./dining { Room }
import ./player { Player, down }
import ./samples { hot, tower_of }

// From the top down, each basket's row without its progress bar, and with single spaces.
fn basket_rows(stack: [Basket], prospects: [Prospect]) -> List<Text> {
  text = draw(tower_of(stack), prospects, 0, 18).text()
  text.lines().filter(line => line.contains("▐")).map(line => {
    var kept = ""
    for column, cell in line.char_list() {
      if column < basket_column + 13 or column >= basket_column + basket_width {
        kept.push_char(cell)
      }
    }

    kept.words().list().join(" ")
  })
}

test "each basket is drawn at its height, beside its own steam, countdown and table" {
  stack = [hot(:lotus_rice), hot(:har_gow), Basket { dish: :rice_roll, chill: 100, cooked: 500 }]
  prospects = [
    Prospect { dish: :lotus_rice, ready_in: 190, table: :c },
    Prospect { dish: :har_gow, ready_in: 110 },
    Prospect { dish: :rice_roll, ready_in: 0, table: :b },
  ]
  expect basket_rows(stack, prospects) == [
    "░░░░▓ 10 ▶ ▐ Rice roll cold B",
    "░░░░░▓ 8 ▐ Har gow 11s -",
    "░░░░░░▓▓ 33 ▐ Lotus rice 19s C",
  ]
}

fn shown(tower: Tower, height: Size) -> Text {
  draw(tower, forecast.prospects(tower.baskets, tower.wok_output, Room.new(), 0), 0, height).text()
}

test "a tower whose lid is on the top row still shows what escapes" {
  expect shown(tower_of(List.filled(15, hot(:rice_roll))), 18).contains("24 escaping")
}

test "wherever the lid or the gap is in view, the steam that no basket takes is shown escaping" {
  height = Size(each(18, 19, 26))
  for count in 1..=30 {
    var tower = tower_of(List.filled(count, hot(:rice_roll)))
    while tower.busy_ticks > 0 { _ = tower.tick() }
    for marker in 0..=tower.baskets.size {
      tower.move_marker(marker)
      expect_escaping_is_shown(tower, height)
      if not tower.has_gap() {
        var lifted = copy tower
        lifted.lift()
        expect_escaping_is_shown(lifted, height)
      }
    }
  }
}

fn expect_escaping_is_shown(tower: Tower, height: Size) {
  text = shown(tower, height)
  figure = "{100 - tower.flow().soaked.sum()} escaping"
  expect text.lines().any(row => row.starts_with(figure))
    == (tower.is_lifted or text.contains("▁▂▃"))
}

test "a cold basket says so, and still shows its progress and its countdown" {
  (chill, row) =
    each((Size(700), "▐ Lotus rice ███▌    ▌  32s"), (Size(701), "▐ Lotus rice cold█▌  ▌  32s"))
  tower = tower_of([Basket { dish: :lotus_rice, chill, cooked: 3200 }])
  expect draw(tower, [Prospect { dish: :lotus_rice, ready_in: 320 }], 0, 18).text().contains(row)
}

test "the gauge is full at the wok, whatever the wok gives" {
  text = shown(tower_of([hot(:lotus_rice)], 150), 18)
  expect text.contains("░░░░░░▓▓ 50 ▶") and text.contains("150 steam")
  expect text.contains("100 escaping") and shown(tower_of([], 150), 18).contains("150 escaping  ")
}

// **The tower during a shift.**

test "the screen shows what a basket soaks up and what escapes" {
  var player = Player.at_work()
  expect player.screen().contains("100 escaping")
  player.press("6")
  expect player.row_with("▶").contains("66 ▶") and player.screen().contains("34 escaping")
}

test "a lifted basket is shown cooling" {
  var player = Player.at_work()
  player.press("2j ")
  player.wait(10)
  expect player.row_with("cooling").contains("Har gow") and player.screen().contains("100 escaping")
}

test "the dots in the gap count down a lift, and then the player is told to set it back" {
  var player = Player.at_work()
  player.press("2222")
  player.press_at(2s, "jjjj")
  player.press_at(3s, " ")
  player.skip_to(3100ms)
  expect player.row_with("escaping").contains("••••") and player.screen().count("•") == 4
  expect player.status() == "Holding up 4 baskets…"
  player.skip_to(3500ms)
  expect player.screen().count("•") == 2
  player.skip_to(4100ms)
  expect player.screen().count("•") == 0
  expect player.status() == "They're cooling! Space sets them back."
}

// How many baskets the screen shows, and how many rims.
fn Player.baskets_and_rims(edit self) -> (Int, Int) {
  (@screen().count("▐ Har gow"), @screen().count("╪╪"))
}

test "seven baskets have their rims, and eight have none" {
  var player = Player.at_work()
  player.press("2222222")
  player.skip_to(3s)
  expect player.baskets_and_rims() == (7, 7)
  player.press_at(3500ms, "2")
  player.skip_to(4300ms)
  expect player.baskets_and_rims() == (8, 0)
}

test "on a taller screen, eleven baskets have their rims, and twelve have none" {
  var player = Player.at_work()
  player.session.resize((80, 32))
  player.press("2222222")
  player.press_at(3s, "2222")
  player.skip_to(5s)
  expect player.baskets_and_rims() == (11, 11)
  player.press("2")
  expect player.baskets_and_rims() == (12, 0)
}

test "a basket counts down, is ready, and then turns soggy" {
  var player = Player.at_work()
  player.press("1")
  expect player.row_with("▶").contains(" 8s")
  player.wait(75)
  expect player.row_with("▶").contains("READY")
  player.wait(35)
  expect player.row_with("▶").contains("soggy")
}

test "a tower that's taller than the screen scrolls with the marker" {
  var player = Player.at_work()
  for _ in 0..30 {
    player.press("2")
    player.wait(3)
  }

  expect player.screen().contains("more below")
  for _ in 0..=30 {
    expect player.row_with("▶").contains("Har gow") or player.row_with("▶").contains("100 steam")
    player.press(down)
  }

  expect not player.screen().contains("more below")
}

test "a tower of hundreds of baskets can still be drawn and lifted" {
  var player = Player.at_work()
  player.skip_piling_up(:rice_roll)
  player.press("\x7fj ")
  player.wait(10)
  expect player.dishes().size == 667 and player.screen().contains("more below")
  expect player.row_with("cooling").contains("Rice roll")
}
