// What the page tests use to read the picture and to point at it.
import test_tabs { BrowserTab, becomes_true, css, wait }
import ./picture/targets { arrows, pearls }
import ./puzzles { Number }
import ./routes { game_after }
import ./rules/run { Move, moves_from }
import ./rules/vector { Vector }
import ./saves { saved_in }

pub fn number(text: Str) -> F64 { text.to_float() else panic("that isn't a number") }

pub fn attribute(tab: BrowserTab, selector: Str, name: Str) -> Text {
  tab.attribute(css(selector), name) else panic("the attribute is missing")
}

pub fn text(tab: BrowserTab, selector: Str) -> Text { tab.texts(css(selector)).join("|") }

pub fn parse_pair(pair: Str) -> Vector {
  (x, y) = pair.cut(',')
  Vector { x: number(x), y: number(y else "") }
}

// Where a circle or a moved group is drawn.
pub fn place(tab: BrowserTab, selector: Str) -> Vector {
  if tab.attribute(css(selector), "transform") is some(transform) {
    return parse_pair(transform.cut(')').0.replace("translate(", ""))
  }

  Vector { x: number(attribute(tab, selector, "cx")), y: number(attribute(tab, selector, "cy")) }
}

pub fn point(tab: BrowserTab, at: Vector) { tab.point_at(css("#board"), at.x, at.y) }

pub fn click(tab: BrowserTab, at: Vector) {
  point(tab, at)
  tab.pointer_down()
  tab.pointer_up()
}

// In the first puzzle, this pearl is at the tip of the one stray gold diamond.
pub const tip_pearl = Vector { x: 0.951, y: -0.309 }
pub const winning_arrow = Vector { x: -0.192, y: -0.757 }

// This run of three flips pulls two more gold diamonds out of place on its way to the border.
pub const west_pearl = Vector { x: -1.539, y: -0.5 }
pub const harmful_arrow = Vector { x: -0.29, y: 0.725 }

pub fn drag(tab: BrowserTab, from: Vector, to: Vector) {
  point(tab, from)
  tab.pointer_down()
  point(tab, to)
  tab.pointer_up()
  wait(3s)
}

// This wins the first puzzle, one over par.
pub fn win_in_two(tab: BrowserTab) {
  drag(tab, Vector { x: -1.902, y: 0.0 }, Vector { x: -3.269, y: -0.757 })
  drag(tab, tip_pearl, winning_arrow)
}

// Sends the first run of the pearl that's nearest to where the keys last were.
pub fn send_a_run(tab: BrowserTab) {
  for key in ["enter", "enter", "enter"] { tab.press_in(css("#board"), key) }
}

pub fn number_shown(tab: BrowserTab) -> Number {
  text(tab, "#title small").replace("No. ", "").to_int() else panic("that isn't a number")
}

// Presses the pearl that this move starts from, and points at its arrow.
pub fn aim_by_hand(tab: BrowserTab, move: Move) {
  shown = number_shown(tab)
  game = game_after(shown, saved_in(tab).moves(shown))
  pearl = pearls(game.patch.tiles).first_where(pearl => moves_from(pearl.trio).has(move))
    else panic("the move starts at no pearl")
  arrow = arrows(game.patch, pearl).first_where(arrow => arrow.move == move)
    else panic("the move has no arrow")
  click(tab, pearl.place)
  point(tab, arrow.place)
}

pub fn send_by_hand(tab: BrowserTab, moves: [Move]) {
  for move in moves {
    aim_by_hand(tab, move)
    tab.pointer_down()
    tab.pointer_up()
    wait(3s)

    // The pearls are hidden while a run plays, and a long one takes more than that.
    expect becomes_true(10s, () => tab.count(css(".pearls")) == 1)
  }
}

pub fn drawn_tiles(tab: BrowserTab) -> List<Vector> {
  List.filled_by(tab.count(css(".tile")), id => place(tab, "[data-tile='{id}']"))
}

// A hint takes a twentieth of a second to be found, and two frames more to be drawn.
pub fn wait_for_hint() { wait(100ms) }

// A tab holds its saves for a twentieth of a second after a key that came with nothing focused.
pub fn wait_for_held_saves() { wait(100ms) }

pub fn show_hint(tab: BrowserTab) {
  tab.click("Hint")
  wait_for_hint()
}

// This doesn't wait for the run to play out.
pub fn play_hint(tab: BrowserTab) {
  show_hint(tab)
  tab.click("Play it")
}

pub fn follow_hints(tab: BrowserTab) {
  while tab.is_enabled("Hint") { play_hint(tab) }
  wait(3s)
}

// What the page says of the mark.
pub fn is_helped(tab: BrowserTab) -> Bool {
  match text(tab, "#mark") {
    "Helped until you restart." => true
    "Hint and Guide mark a game as helped." => false
    else => panic("the page says neither")
  }
}

// The entries in the shelf's list of wild patches.
pub fn listed(tab: BrowserTab) -> List<Text> { tab.texts(css("#wild-patches button")) }

pub fn tells_of_damage(tab: BrowserTab) -> Bool { tab.has_text(css("body"), "couldn't be read") }
