// A whole game, and its moves. A move that isn't allowed just now changes nothing.
//
// The *fares* are what flights pay, and a load's *full fares* are its pay if all of it arrives.
// A game's *coins* are what the purse shows: its fares, and at the end the peanut sale and the herd
// bonus too. A *price* is always a number of peanuts.
import ./flight {
  Flight, Weather, delivered_on, draws_before_wave, fares_are_small, flights_in_game,
  number_delivered, safe_route_delivers_all,
}
import ./herd { Elephant, Island }
import ./load { Load, Side, stop_splits_load, total_weight }
import ./route { find_safe_route, is_route_for, is_safe_route, rest_is_a_route }

pub const peanuts_at_start = 3
pub const most_peanuts_gathered = 3
pub const coins_per_peanut = 20
pub const coins_for_herd = 100

pub type Phase =
  | loading
  | choosing(Elephant)  // This one has been drawn, and sits in the bag's mouth until it's hung.
  | flying
  | landed(Island)
  | tipped
  | over

pub type Game {
  pub readonly phase: Phase = :loading,
  pub readonly bag: List<Elephant>,
  pub readonly load: Load = Load {},
  pub readonly ashore: List<Elephant> = [],
  pub readonly route: List<Island> = [],
  pub readonly flight: Flight = Flight {},  // Until takeoff, it has only its coaxes.
  pub readonly past_flights: List<Flight> = [],
  pub readonly pouch: Int = peanuts_at_start,
}
  // Every elephant is in the bag, aboard or ashore, and in only one of them.
  claim every one: Elephant {
    @bag.count_of(one) + @load.count_of(one) + @ashore.count_of(one) == 1
  }
  claim @bag.size + @load.count() + @ashore.size == 32
  claim if @phase is :choosing(drawn) { @bag.has(drawn) }
  // Only a flight that's under way has passengers on its list.
  claim if @phase is :loading | :choosing(_) | :over {
    @flight == Flight { coaxed: @flight.coaxed }
  }
  // The route has each passenger's island once, and no other stop.
  claim is_route_for(@load, @route)
  // The wave stops an eleventh elephant from boarding.
  claim @load.count() <= if @phase is :choosing(_) { 9 } else { 10 }
  // No flight delivers more elephants than took off, so the fares can't overflow.
  claim if @phase is :flying | :landed(_) | :tipped {
    @flight.delivered.size + @load.count() <= @flight.load.count() <= 10
  }
  claim every past in @past_flights { past.delivered.size <= past.load.count() <= 10 }
  // Swimmers don't raise the fares: a flight's rate counts just those that it delivers.
  claim if @phase is :flying | :landed(_) | :tipped {
    @flight.rate
        == @flight.delivered.size
          + number_delivered(@load, @route, weather_after(@past_flights.size).limit)
      and @flight.rate <= 10
  }
  claim every past in @past_flights { past.rate == past.delivered.size }
  // The pouch is 3, plus the peanuts gathered, less the tonnes coaxed, and is never overdrawn.
  claim @pouch
    == 3 + @past_flights.sum(past => past.gathered - past.tonnes_coaxed()) - @flight.tonnes_coaxed()
  claim 0 <= @pouch <= 3 + 3 * @past_flights.size and 0 <= @flight.gathered <= 3
  // The game ends after its fourth flight, or sooner if the whole herd is ashore.
  claim if @phase == :over {
    @load.is_empty() and (@past_flights.size == 4 or (@past_flights.size < 4 and @bag.is_empty()))
  } else {
    @past_flights.size < 4
  }
  // The player always has somebody to draw or to fly, and the bird has somewhere to fly to.
  claim if @phase == :loading { not (@bag.is_empty() and @load.is_empty()) }
  claim if @phase == :flying { not @load.is_empty() }
  claim if @phase == :tipped { @load.is_empty() }

pub proof fn has_four_stops_at_most(game: Game) {
  claim game.route.size <= 4

  size_by_island(game.route)
}

proof fn size_by_island(route: [Island]) {
  claim route.size
    == route.count_of(:mango)
      + route.count_of(:coral)
      + route.count_of(:fern)
      + route.count_of(:luna)

  if route.size > 0 { size_by_island(route[..route.size - 1]) }
}

pub fn Game.new() -> Game {
  claim result.phase == :loading and result.past_flights.is_empty() and result.pouch == 3
  claim every one: Elephant { result.bag.has(one) }

  Game { bag: Elephant.all }
}

pub spec fn Game.fares_earned(self) -> Int {
  @past_flights.sum(past => past.fares_earned()) + @flight.fares_earned()
}

pub fn Game.fares(self) -> Int {
  claim result == @fares_earned()
  claim never panics

  prove @past_flights.size <= 4 and @flight.delivered.size <= @flight.rate <= 10
  prove every past in @past_flights { 0 <= past.fares_earned() <= 600 } by { fares_are_small(past) }
  proof fares_are_small(@flight)
  @past_flights.sum(past => past.fares()) + @flight.fares()
}

// The sale and the bonus are worked out and never stored, so neither can be paid twice.
pub fn Game.peanut_sale(self) -> Int {
  if @phase == :over { @pouch * coins_per_peanut } else { 0 }
}

pub fn Game.herd_bonus(self) -> Int {
  if @phase == :over and @bag.is_empty() { coins_for_herd } else { 0 }
}

pub fn Game.coins(self) -> Int {
  spec bonus = if @ashore.size == 32 { 100 } else { 0 }
  claim result == @fares_earned() + if @phase == :over { 20 * @pouch + bonus } else { 0 }
  claim never panics

  @fares() + @peanut_sale() + @herd_bonus()
}

fn weather_after(flights: Size) -> Weather { Weather.all[min(flights, flights_in_game - 1)] }

pub fn Game.weather(self) -> Weather { weather_after(@past_flights.size) }

pub fn Game.limit(self) -> Int {
  claim result == match @past_flights.size {
    0 => 4
    1 | 2 => 3
    else => 2
  }

  @weather().limit
}

pub fn Game.is_boarding(self) -> Bool {
  claim result == (@phase is not :flying | :landed(_) | :tipped | :over)

  @phase is :loading | :choosing(_)
}

pub fn Game.is_away(self) -> Bool { @phase is :flying | :landed(_) | :tipped }

pub fn Game.can_draw(self) -> Bool {
  claim result == (@phase == :loading and @bag.size > 0 and @load.left.size + @load.right.size < 10)

  @phase == :loading and not @bag.is_empty() and @load.count() < draws_before_wave
}

pub fn Game.can_take_off(self) -> Bool {
  claim result == (@phase == :loading and @load.left.size + @load.right.size > 0)

  @phase == :loading and not @load.is_empty()
}

pub fn Game.needs_warning(self) -> Bool {
  claim result
    == (@is_boarding() and every route: List<Island> { not is_safe_route(@load, route, @limit()) })

  @is_boarding() and find_safe_route(@load, @limit()) is none
}

// How many would end up in the sea, if she flew the stops in this order.
pub fn Game.would_swim(self) -> Int {
  claim result >= 0 and result == @load.count() - number_delivered(@load, @route, @limit())
  claim (result == 0) == is_safe_route(@load, @route, @limit())

  proof safe_route_delivers_all(@load, @route, @limit())
  @load.count() - delivered_on(@load, @route, @limit()).size
}

// The peanuts that she would bring home, if she flew the stops in this order.
pub fn Game.would_gather(self) -> Int {
  claim 0 <= result <= 3

  is_last_flight = @past_flights.size == flights_in_game - 1
  if not @is_boarding() or @load.is_empty() or is_last_flight { return 0 }
  if @would_swim() > 0 { return 0 }
  draws = @load.count() + if @phase is :choosing(_) { 1 } else { 0 }
  min(draws_before_wave - draws, most_peanuts_gathered)
}

// `roll` is a random number, which picks the elephant.
pub fn Game.draw(edit self, roll: u32) {
  // Rolls go round the whole bag, so each elephant in it has its share of them.
  claim if old @can_draw() {
    identical(self, Game { ..old self, phase: :choosing(@bag[roll % @bag.size]) })
  } else {
    identical(self, old self)
  }

  if @can_draw() { @phase = :choosing(@bag[roll % @bag.size]) }
}

pub fn Game.hang(edit self, side: Side) {
  claim if old @phase is :choosing(drawn) {
    @load.talon(side) == old @load.talon(side) + [drawn]
  } else {
    identical(self, old self)
  }

  // The other talon stays as it was.
  claim if side == :left { @load.right == old @load.right } else { @load.left == old @load.left }

  // So does the order that the player has set, and a new island goes last.
  claim if old @phase is :choosing(drawn) {
    @phase == :loading
      and if old @route.has(drawn.destination) {
        @route == old @route
      } else {
        @route == old @route + [drawn.destination]
      }
  }

  // Nobody goes ashore, and the flights, which give the fares and the weather, don't change.
  claim @ashore == old @ashore and @flight == old @flight and @past_flights == old @past_flights

  :choosing(elephant) = @phase else return
  at = @bag.find(elephant) else panic("a drawn elephant is still in the bag")
  if not @load.has_stop(elephant.destination) { @route.push(elephant.destination) }
  _ = @bag.remove(at)
  @load.hang(elephant, side)
  @phase = :loading
}

pub fn Game.can_coax(self, elephant: Elephant) -> Bool {
  claim result == (@can_take_off() and @load.count_of(elephant) == 1 and @pouch >= elephant.weight)

  @can_take_off() and @load.has(elephant) and elephant.weight <= @pouch
}

pub fn Game.coax(edit self, elephant: Elephant) {
  // It changes only that elephant's talon and the pouch, and is noted on the flight's list.
  spec is_allowed = old @can_coax(elephant)
  claim if not is_allowed { identical(self, old self) }
  claim if is_allowed { @load == old @load.with_coaxed(elephant) }
  claim if is_allowed {
    @pouch == old @pouch - elephant.weight and @flight.coaxed == old @flight.coaxed + [elephant]
  }

  claim @phase == old @phase and @bag == old @bag and @route == old @route
  claim @ashore == old @ashore and @past_flights == old @past_flights

  // It never costs the player a draw, any fares or the chance to take off.
  claim @load.count() == old @load.count() and @fares_earned() == old @fares_earned()
  claim @can_draw() == old @can_draw() and @can_take_off() == old @can_take_off()

  if not @can_coax(elephant) { return }
  @load = @load.with_coaxed(elephant)
  @pouch -= elephant.weight
  @flight.coaxed.push(elephant)
}

pub fn Game.move_stop(edit self, island: Island, to: Int) {
  // The stop goes where it's put, the others keep their order, and nothing else changes.
  claim if old (@is_boarding() and @route.has(island) and 0 <= to < @route.size) {
    @route[to] == island
      and other_stops(@route, island) == old other_stops(@route, island)
      and identical(self, Game { ..old self, route: @route })
  } else {
    identical(self, old self)
  }

  from = @route.find(island) else return
  if @is_boarding() and 0 <= to < @route.size {
    proof skips_stop(@route, from)
    @route.insert(to, @route.remove(from))
    proof skips_stop(@route, to)
  }
}

spec fn other_stops(route: [Island], island: Island) -> [Island] {
  route.filter(other => other != island)
}

proof fn skips_stop(route: [Island], at: Int) {
  require 0 <= at < route.size
  claim other_stops(route, route[at]) == other_stops(route[..at] + route[at + 1..], route[at])
}

pub fn Game.take_off(edit self) {
  claim if old @can_take_off() {
    @phase == :flying
      and @flight.load == @load
      and @load == old @load
      and @route == old @route
      and @limit() == old @limit()
      and @flight.gathered == old @would_gather()
  } else {
    identical(self, old self)
  }

  claim @bag == old @bag and @ashore == old @ashore and @past_flights == old @past_flights
  claim @fares_earned() == old @fares_earned() and @pouch == old @pouch

  if not @can_take_off() { return }
  @flight = Flight {
    ..@flight,
    load: @load,
    rate: delivered_on(@load, @route, @limit()).size,
    gathered: @would_gather(),
  }

  @phase = :flying
}

// Plays the next moment of a flight.
pub fn Game.fly_on(edit self) {
  // A safe route stays safe, and sends nobody back to the bag.
  claim if old is_safe_route(@load, @route, @limit()) {
    @phase != :tipped and @bag == old @bag and is_safe_route(@load, @route, @limit())
  }

  // An unsafe one stays unsafe until the bird tips, so a warning is never a false alarm.
  claim if not old is_safe_route(@load, @route, @limit()) {
    @phase == :tipped or not is_safe_route(@load, @route, @limit())
  }

  claim (@phase == :tipped) == (old @phase == :flying and not old @load.is_balanced(@limit()))
  claim (@phase is :landed(_)) == (old @phase == :flying and old @load.is_balanced(@limit()))
  claim if not old @is_away() { identical(self, old self) }

  // She goes home once nobody is aboard, and until then the weather and the fare per tonne hold.
  claim if old (@is_away() and @load.is_empty()) {
    @phase is :loading | :over and @past_flights == old (@past_flights + [@flight])
  } else if old @is_away() {
    @is_away()
      and @past_flights == old @past_flights
      and @flight.load == old @flight.load
      and @flight.rate == old @flight.rate
      and @flight.gathered == old @flight.gathered
  }

  // Nobody changes talons in the air, the stops keep their order, and only a tip fills the bag.
  claim match @phase {
    :landed(island) => @load == old @load.after_stop(island) and @bag == old @bag
    :tipped => @bag == old (@bag + @load.left + @load.right)
    else => @load == old @load and @route == old @route and @bag == old @bag
  }

  // She lands where the player chose, and that island's passengers go ashore.
  claim if @phase is :landed(island) {
    old @route == [island] + @route and @ashore == old @ashore + old @load.bound_for(island)
  } else {
    @ashore == old @ashore
  }

  // Everyone who gets off pays, and nothing else in a flight changes the fares.
  claim if @phase is :landed(island) {
    @fares_earned()
      == old @fares_earned() + old total_weight(@load.bound_for(island)) * @flight.rate
  } else {
    @fares_earned() == old @fares_earned()
  }

  // The peanuts are only added as she gets home.
  claim @pouch == old (@pouch + if @is_away() and @load.is_empty() { @flight.gathered } else { 0 })

  // The fares never fall during a flight.
  claim @fares_earned() >= old @fares_earned()

  match @phase {
    :flying => if @load.is_balanced(@limit()) { @land() } else { @tip() }
    :landed(_) | :tipped => if @load.is_empty() { @go_home() } else { @phase = :flying }
    else => return
  }
}

fn Game.land(edit self) {
  proved require @phase == :flying and @load.is_balanced(@limit())

  // Without these two steps, the search is slow and may fail.
  proof rest_is_a_route(@load, @route)
  proof stop_splits_load(@load, @route[0])

  island = @route.remove(0)
  arrivals = @load.bound_for(island)
  @ashore += arrivals
  @flight.delivered += arrivals
  @load = @load.after_stop(island)
  @phase = :landed(island)
}

// Whoever is still aboard falls in the sea, swims home and climbs back into the bag.
fn Game.tip(edit self) {
  proved require @phase == :flying and not @load.is_balanced(@limit())

  @bag += @load.passengers()
  @load = Load {}
  @route = []
  @phase = :tipped
}

fn Game.go_home(edit self) {
  proved require @is_away() and @load.is_empty()

  @pouch += @flight.gathered
  @past_flights.push(replace(edit @flight, Flight {}))
  is_over = @past_flights.size == flights_in_game or @bag.is_empty()
  @phase = if is_over { :over } else { :loading }
}
