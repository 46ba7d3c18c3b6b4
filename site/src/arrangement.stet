// The ways to put the four stations on the counter.
import ./advice_rules { keeps_pins, keeps_water }
import ./counter { Place, is_place, places_of }
import ./piece { Kind, Piece }
import ./plan { Plan }

pub data Arrangement { wash: Place, pack: Place, sterilize: Place, store: Place }

pub fn Arrangement.stations(self) -> List<Piece> {
  [
    @wash.holding(:wash), @pack.holding(:pack), @sterilize.holding(:sterilize),
    @store.holding(:store),
  ]
}

// No two stations share a square.
pub fn Arrangement.is_spread_out(self) -> Bool {
  (wash, pack, sterilize, store) = (@wash.corner, @pack.corner, @sterilize.corner, @store.corner)
  wash != pack
    and wash != sterilize
    and wash != store
    and pack != sterilize
    and pack != store
    and sterilize != store
}

// What stands where this piece did. A station that goes elsewhere leaves a worktop behind.
pub fn Arrangement.in_place_of(self, piece: Piece) -> Piece {
  if @stations().first_where(station => station.corner == piece.corner) is some(station) {
    return station
  }

  if piece.kind.is_station() { Piece { ..piece, kind: :worktop } } else { piece }
}

// The stations that it moves, in the order of the sequence.
pub fn Arrangement.moves(self, plan: Plan) -> List<Kind> {
  @stations().filter(station => not plan.pieces.has(station)).map(station => station.kind)
}

pub fn arrangements_of(plan: Plan) -> List<Arrangement> {
  // Each one that's allowed is listed once, so this counts them too.
  claim every arrangement: Arrangement { result.has(arrangement) == is_allowed(plan, arrangement) }
  claim result.all_distinct(arrangement => arrangement)

  places = places_of(plan)
  firsts = pairs(open_to(plan, places, :wash), open_to(plan, places, :pack))
  lasts = pairs(open_to(plan, places, :sterilize), open_to(plan, places, :store))
  all = pairs(firsts, lasts)
  found =
    all.map(it => Arrangement { wash: it.0.0, pack: it.0.1, sterilize: it.1.0, store: it.1.1 })
  prove every it: Arrangement {
    found.has(it) == all.has(((it.wash, it.pack), (it.sterilize, it.store)))
  }

  prove found.all_distinct(arrangement => arrangement)
  found.filter(arrangement => arrangement.is_spread_out())
}

fn pairs<T: Key + Copy>(firsts: [T], seconds: [T]) -> List<(T, T)> {
  proved require firsts.all_distinct(it => it) and seconds.all_distinct(it => it)
  claim every first: T, second: T {
    result.has((first, second)) == (firsts.has(first) and seconds.has(second))
  }

  claim result.all_distinct(pair => pair)

  firsts.flat_map(first => seconds.map(second => (first, second)))
}

fn open_to(plan: Plan, places: [Place], kind: Kind) -> List<Place> {
  proved require every place: Place { places.has(place) == is_place(plan, place) }
  proved require places.all_distinct(place => place.corner)
  claim every place: Place { result.has(place) == may_stand(plan, kind, place) }
  claim result.all_distinct(place => place)

  places.filter(place => {
    would_be_dry = plan.needs_water(kind) and not plan.plumbing.has(place.corner)
    plan.pieces.has(place.holding(kind)) or not (plan.pins.has(kind) or would_be_dry)
  })
}

pub spec fn is_allowed(plan: Plan, arrangement: Arrangement) -> Bool {
  arrangement.is_spread_out()
    and may_stand(plan, :wash, arrangement.wash)
    and may_stand(plan, :pack, arrangement.pack)
    and may_stand(plan, :sterilize, arrangement.sterilize)
    and may_stand(plan, :store, arrangement.store)
}

// A station may always stay. It may move unless it's pinned, or needs water and would have none.
spec fn may_stand(plan: Plan, kind: Kind, place: Place) -> Bool {
  is_place(plan, place)
    and (plan.pieces.has(place.holding(kind))
      or (not plan.pins.has(kind)
        and (plan.plumbing.has(place.corner) or not plan.must_have_water(kind))))
}

pub proof fn keeps_what_is_fitted(plan: Plan, arrangement: Arrangement) {
  require is_allowed(plan, arrangement)
  claim if plan.rearranged(arrangement) returns after {
    keeps_pins(plan, after) and keeps_water(plan, after)
  }
}
