// A patch without its coordinates: just which side lies against which. A run here takes a few
// steps and can be taken back, so that the search can try a great many.
import ../rules/hexagon { Side }
import ../rules/neighbors { across, sides }
import ../rules/tile { Tile }

// A Side, as one number.
pub type Slot = Int

pub fn slot_of(side: Side) -> Slot { side.tile * 4 + side.index }
pub fn side_of(slot: Slot) -> Side { Side { tile: slot / 4, index: slot % 4 } }

pub fn opposite(slot: Slot) -> Slot {
  if slot % 4 < 2 { slot + 2 } else { slot - 2 }
}

fn next(slot: Slot) -> Slot {
  if slot % 4 == 3 { slot - 3 } else { slot + 1 }
}

fn previous(slot: Slot) -> Slot {
  if slot % 4 == 0 { slot + 3 } else { slot - 1 }
}

pub type Weave { pub readonly links: List<Slot?> }

pub fn Weave.new(tiles: [Tile]) -> Weave {
  Weave { links: sides(tiles).map(side => across(tiles, side).map(slot_of)) }
}

// A Trio, as three slots.
pub type Spokes = (Slot, Slot, Slot)

pub fn reversed(spokes: Spokes) -> Spokes {
  (opposite(spokes.0), opposite(spokes.1), opposite(spokes.2))
}

// Plays a run, and returns the hexagons that it flipped.
pub fn Weave.send(edit self, move: Slot) -> List<Spokes> {
  var flips = List<Spokes>(), front = move
  while @hexagon_around(front) is some(spokes) {
    @flip(spokes)
    flips.push(spokes)
    entry = @links[front] else break
    if @hexagon_around(front) is none { front = opposite(entry) }
  }

  flips
}

pub fn Weave.take_back(edit self, flips: [Spokes]) {
  for spokes in reverse flips { @flip(reversed(spokes)) }
}

pub fn Weave.is_star(self) -> Bool {
  [0, 1, 2, 3, 4].all(gold => @links[gold * 4 + 3] == (gold + 1) % 5 * 4)
}

fn Weave.hexagon_around(self, slot: Slot) -> Spokes? {
  @hexagon_at(slot) else @hexagon_at(next(slot))
}

fn Weave.hexagon_at(self, first: Slot) -> Spokes? {
  second = try @links[previous(first)]
  third = try @links[previous(second)]
  if @links[previous(third)] == first { (first, second, third) } else { none }
}

// A flip swaps two tiles on each of its three ribbons.
fn Weave.flip(edit self, spokes: Spokes) {
  @swap_across(spokes.0)
  @swap_across(spokes.1)
  @swap_across(spokes.2)
}

fn Weave.swap_across(edit self, slot: Slot) {
  other = @links[slot] else panic("a spoke has a tile on each side")
  behind = @links[opposite(slot)]
  ahead = @links[opposite(other)]
  @join(other, behind)
  @join(opposite(other), opposite(slot))
  @join(slot, ahead)
}

fn Weave.join(edit self, slot: Slot, other: Slot?) {
  @links[slot] = other
  if other is some(partner) { @links[partner] = slot }
}
