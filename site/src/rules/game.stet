// Days and nights. Each morning a cart brings some tiles, and night falls once they're placed.
import json { Json }
import ./forms { Form }
import ./grid { Spot }
import ./guests { Guest, Visit, gift, is_pleased, sees_its_hybrid }
import ./land { Land, Piece, Tile, suits }
import ./needs { total_joy }
import ./ripple { Change }
import ./village { Village, is_turn, just_placed, only_guest_has_gone }

part game/applause, game/carrying, game/rewinding, game/visits

pub type Move = place(Tile, Spot) | dusk | dawn
pub Move is Json

pub data Turn {
  tile: Tile,
  spot: Spot,
  changes: List<Change>,
  // Those of the changes that would have happened anyway. The rest are the tile's own.
  anyway: List<Change>,
  joy_gained: Int,
}

// An endless supply never runs out, so the player says when night falls.
pub type Supply = carts(List<List<Tile>>) | endless

pub type Game {
  pub readonly village: Village,
  pub readonly supply: Supply,
  pub readonly hand: List<Tile>,
  pub readonly turns: List<Turn> = [],
  pub readonly is_night: Bool = false,
  // The village's joy on each night so far.
  pub readonly nights: List<Int> = [],
  // Each day's guest, if the game has guests, and how each visit so far has ended.
  pub readonly guests: List<Guest>,
  pub readonly visits: List<Visit> = [],
  // Today's guest, until it's seated or night falls.
  pub readonly waiting: Guest?,
}
  // The latest turn's changes are still standing, so they can be wound back.
  claim if @turns.last() is some(turn) {
    ripple.is_once_each_nearest_first(turn.changes, turn.spot) and every change in turn.changes {
      @village.land[change.spot].piece == Piece.tanuki(change.to)
    }
  }
  // No guest is ever on the map but the day's own, in one place, and it isn't waiting as well.
  claim every spot: Spot {
    if @village.land[spot].piece is some(:guest(guest)) {
      @guests.get(if @is_night { @nights.size - 1 } else { @nights.size }) == guest
        and @waiting is none
        and every other: Spot { other == spot or not @village.land[other].has_guest() }
    }
  }
  // By day, that guest is either waiting or seated. No other can come in a cart.
  claim if @waiting is some(guest) { not @is_night and @guests.get(@nights.size) == guest }
  claim if not @is_night and @nights.size < @guests.size and @waiting is none {
    any spot: Spot { @village.land[spot].has_guest() }
  }
  claim has_no_guest(@hand)
    and if @supply is :carts(carts) {
      every cart in carts { has_no_guest(cart) }
    }
  // Each guest's visit ends once, on its own night.
  claim @visits.size == min(@nights.size, @guests.size)

fn has_no_guest(tiles: [Tile]) -> Bool { tiles.all(tile => tile is not :guest(_)) }

pub fn Game.new(take land: Land, take supply: Supply, take guests: List<Guest> = []) -> Game {
  require not land.any(plot => plot.has_guest())
  require if supply is :carts(carts) { carts.all(cart => has_no_guest(cart)) }
  claim result.village.land == old land and result.supply == old supply
  claim result.turns.is_empty() and result.nights.is_empty() and not result.is_night
  claim if old supply is :carts([first, ..]) { result.hand == first }
  claim result.guests == old guests and result.waiting == (old guests).first()
  claim result.visits.is_empty()

  Game {
    village: Village(land),
    hand: delivery(supply, 0),
    supply,
    waiting: guests.first(),
    guests,
  }
}

fn delivery(supply: Supply, day: Size) -> List<Tile> {
  match supply {
    :carts(carts) => carts.get(day) else []
    :endless => [Tile.tanuki] + Form.all.map(form => Tile.building(form))
  }
}

pub fn Game.joy(self) -> Int { total_joy(@village.land) }

pub fn Game.longest_ripple(self) -> Int { @turns.map(turn => turn.changes.size).max() else 0 }

pub fn Game.score(self) -> Int {
  claim result
    == @nights.sum()
      + @turns.sum(turn => applause_due(turn))
      + 30 * @visits.count(visit => visit == :pleased)

  @nights.sum() + @applause() + gifts_from(@visits)
}

// The first day is day 1, and a night belongs to the day before it.
pub fn Game.day(self) -> Int {
  if @is_night { @nights.size } else { @nights.size + 1 }
}

pub fn Game.is_over(self) -> Bool {
  @is_night and @supply is :carts(carts) and @nights.size >= carts.size
}

// Whether the plot is empty, and the tile may go on its ground.
spec fn has_room(land: Land, tile: Tile, spot: Spot) -> Bool {
  land[spot].piece is none and suits(tile, land[spot].ground)
}

spec fn can_place(hand: [Tile], land: Land) -> Bool {
  any tile in hand {
    any spot: Spot { has_room(land, tile, spot) }
  }
}

// What there is to choose from: the tiles in hand, and then the guest who waits beside them.
pub fn Game.choices(self) -> List<Tile> {
  if @waiting is some(guest) { @hand + [Tile.guest(guest)] } else { @hand }
}

pub fn Game.allows(self, move: Move) -> Bool {
  claim result == match (move, @supply) {
    (:place(tile, spot), _) => not @is_night
      and (@hand.has(tile) or (tile is :guest(guest) and @waiting == guest))
      and has_room(@village.land, tile, spot)
    (:dusk, :carts(_)) => false
    (:dusk, :endless) => not @is_night
    (:dawn, :carts(carts)) => @is_night and @nights.size < carts.size
    (:dawn, :endless) => @is_night
  }

  match move {
    :place(tile, spot) =>
      not @is_night and @choices().has(tile) and @village.land[spot].accepts(tile)
    :dusk => not @is_night and @supply is :endless
    :dawn => @is_night and not @is_over()
  }
}

// A score is final, and a tale is judged, only once there's nothing left to play.
claim every game: Game {
  if game.is_over() {
    game.is_night and every move: Move { not game.allows(move) }
  } else {
    not game.is_night or game.allows(:dawn)
  }
}

// Returns false, and does nothing, if the move isn't allowed.
pub fn Game.play(edit self, move: Move) -> Bool {
  claim result == old @allows(move)
  claim if not result { identical(self, old self) }

  // Whatever the move, no building transforms.
  claim every spot: Spot {
    if old @village.land[spot].piece is some(:building(_)) {
      @village.land[spot] == old @village.land[spot]
    }
  }

  // The dance changes nobody for good, so each tanuki has the same shape at dawn. Only the guest
  // has gone by then.
  claim if move is :dusk { @village == old @village }
  claim if result and move is :dawn { only_guest_has_gone(old @village.land, @village.land) }

  // A tile takes a turn by all the rules, and that's the turn that's recorded, to show and score.
  claim if result and move is :place(tile, spot) {
    @turns.last() is some(turn)
      and @turns == old @turns + [turn]
      and (turn.tile, turn.spot) == (tile, spot)
      and is_turn(old @village.land, tile, spot, turn.changes, @village.land)
      and turn.joy_gained == total_joy(@village.land) - total_joy(old @village.land)
  }

  claim if move is :dusk | :dawn { @turns == old @turns }

  // Just the changes that would have happened anyway are marked, and a new tanuki's never is.
  claim if result and move is :place(_, spot) and @turns.last() is some(turn) {
    every change in turn.changes {
      turn.anyway.has(change) == happens_anyway(old @village.land, spot, change)
        and not (change.spot == spot and turn.anyway.has(change))
    }
  }

  // A cart's tile is used once, and no other is lost with it. Each dawn brings the next cart.
  claim @supply == old @supply
  claim if result {
    match (move, @supply) {
      (:place(:guest(_), _), _) => @hand == old @hand
      (:place(tile, _), :carts(_)) => is_permutation(@hand + [tile], old @hand)
      (:dawn, :carts(carts)) => @hand == carts[old @nights.size]
      (:dawn, :endless) => every tile: Tile { @hand.has(tile) == (tile is not :guest(_)) }
      else => @hand == old @hand
    }
  }

  // Night falls when it's called, or else just when no tile from the cart has anywhere to go.
  claim if result {
    @is_night
      == if @supply is :endless { move is :dusk } else { not can_place(@hand, @village.land) }
  }

  // Each night's joy is counted once, with the disguises on, and is never changed afterward.
  claim if result {
    @nights == if @is_night { old @nights + [total_joy(@village.land)] } else { old @nights }
  }

  // Each dawn brings that day's guest, who waits until it's seated or night falls.
  claim @guests == old @guests
  claim if result {
    match move {
      _ if @is_night => @waiting is none
      :place(:guest(_), _) => @waiting is none
      :dawn => @waiting == @guests.get(@nights.size)
      else => @waiting == old @waiting
    }
  }

  // A visit is judged only as night falls, on the village as the last ripple left it.
  claim @visits
    == if result and @is_night and old @nights.size < @guests.size {
      old @visits + [visit_due(@village.land)]
    } else {
      old @visits
    }

  if not @allows(move) { return false }
  match move {
    :place(tile, spot) => @place(tile, spot)
    :dusk => @fall_night()
    :dawn => {
      @is_night = false
      @hand = delivery(@supply, @nights.size)
      @village.see_guest_off()
      @waiting = @guests.get(@nights.size)
    }
  }

  // A tile that has nowhere to go can't hold up the night, and neither can a waiting guest.
  is_stuck = @hand.all(tile => @village.spots_for(tile).is_empty())

  // This step makes the proof of nightfall quick.
  prove is_stuck == not can_place(@hand, @village.land)
  if is_stuck and not @is_night and @supply is :carts(_) { @fall_night() }
  true
}

fn Game.place(edit self, tile: Tile, spot: Spot) {
  proved require @allows(:place(tile, spot))

  // Game.play claims this too, and its proof is quick with this to go on.
  claim @turns.last() is some(turn) and every change in turn.changes {
    turn.anyway.has(change) == happens_anyway(old @village.land, spot, change)
  }

  joy_before = @joy()
  imagined = ripple.without_tile(@village.land, spot)
  changes = @village.place(tile, spot) catch _ { panic("the plot was checked") }
  anyway = changes.filter(change => imagined[change.spot].piece == Piece.tanuki(change.to))
  joy_gained = total_joy(@village.land) - joy_before
  @turns.push(Turn { tile, spot, changes, anyway, joy_gained })
  if tile is :guest(_) { @waiting = none }
  if @supply is :carts(_) and @hand.find(tile) is some(at) { _ = @hand.remove(at) }
}

fn Game.fall_night(edit self) {
  proved require not @is_night

  if @nights.size < @guests.size { @visits.push(visit_at_dusk(@waiting, @village.land)) }
  @waiting = none
  @is_night = true
  @nights.push(total_joy(@village.land))
}

// The game as it would be after this move, or none if the move isn't allowed.
pub fn Game.after(self, move: Move) -> Game? {
  var next = copy self
  if next.play(move) { next } else { none }
}
