// Travel and rules for tests with generated inputs. The trips cross time zones and the date line,
// and often land or leave around midnight. The first ones meet the clock changes of March 2027.
import time { Date }
import tzdata
import zone { Zone }
import ./booking { Trip }
import ./itineraries { Itinerary, Leg }
import ./limits { Counting, Purpose, Rule }
import ./periods { ChosenDates, MonthAndDay, Period }
import ./places { Country, Waypoint }
import ./samples { trip_of }

pub table Place | country: Str | zone: Str {
  paris         | "FR"         | "Europe/Paris"
  lisbon        | "PT"         | "Europe/Lisbon"
  azores        | "PT"         | "Atlantic/Azores"
  new_york      | "US"         | "America/New_York"
  honolulu      | "US"         | "Pacific/Honolulu"
  kiritimati    | "KI"         | "Pacific/Kiritimati"
  dubai         | "AE"         | "Asia/Dubai"
}

fn Place.clock(self) -> Zone { tzdata.load(@zone) else panic("tzdata has every place") }

// The other end of the country, if it has several time zones.
table Place.across(self) -> Place {
  :lisbon   => :azores
  :azores   => :lisbon
  :new_york => :honolulu
  :honolulu => :new_york
  else      => self
}

pub type Few = Int where 0 <= it <= 6
pub type Wait = half_hour | until_midnight | until_late | almost_a_day | one_day | days(Few)

// The waypoint at a place after a wait. `until_late` ends half an hour before midnight.
fn Place.after(self, from: Moment, wait: Wait) -> Waypoint {
  clock = @clock()
  midnight = clock.start_of_day(Date.from_day_number(clock.to_local(from).date.day_number() + 1))
  at = match wait {
    :half_hour => from + 30m
    :until_midnight => midnight
    :until_late => max(midnight - 30m, from + 30m)
    :almost_a_day => from + 23h + 30m
    :one_day => from + 24h
    :days(count) => from + 24h * count + 5h
  }

  // A time that the clocks repeat can only be asked for as the first of the two.
  waypoint = Waypoint(copy @country, @zone, clock.to_local(at))
  if waypoint.at == at { waypoint } else { Waypoint(copy @country, @zone, clock.to_local(at + 1h)) }
}

// A flight to `place`, and the time there. The client may cross the country before leaving it.
pub data Stop { place: Place, flight: Wait, stay: Wait, crosses: Bool, is_transit: Bool }
pub type Stops = List<Stop> where 1 <= it.size <= 5
pub type Offset = Int where 0 <= it <= 40

const first_date = Date { year: 2027, month: 3, day: 10 }

// A trip from Dubai and back, which leaves `offset` days after `first_date`.
pub data Tour { offset: Offset, stops: Stops, purpose: Purpose }

pub fn Tour.itinerary(self) -> Itinerary {
  start = first_date.start_of_day() + 24h * @offset
  var legs = List<Leg>(), departure = Place.dubai.after(start, :half_hour)
  for stop in @stops {
    arrival = stop.place.after(departure.at, stop.flight)
    legs.push(Leg { departure, arrival, is_transit: stop.is_transit })
    exit = if stop.crosses { stop.place.across() } else { stop.place }
    departure = exit.after(arrival.at, stop.stay)
  }

  legs.push(Leg { departure, arrival: Place.dubai.after(departure.at, :half_hour) })
  Itinerary(legs, "AE")
}

pub fn Tour.trip(self) -> Trip { trip_of(@itinerary(), @purpose) }

// A change that leaves most of a tour as it is. A number picks one of its stops.
pub type Tweak =
  | same
  | skip_last_stop
  | add_stop(Stop)
  | stay(Few, Wait)
  | leave_a_day_later
  | other_purpose

pub fn Tour.tweaked(self, tweak: Tweak) -> Tour {
  var offset: Int = @offset, stops: List<Stop> = copy @stops, purpose = @purpose
  match tweak {
    :same => {}
    :skip_last_stop => if stops.size > 1 { _ = stops.pop() }
    :add_stop(stop) => if stops.size < 5 { stops.push(stop) }
    :stay(number, wait) => stops[number % stops.size].stay = wait
    :leave_a_day_later => offset = min(offset + 1, 40)
    :other_purpose => purpose = if purpose is :work { :family } else { :work }
  }

  Tour { offset, stops, purpose }
}

pub type Group = everywhere | europe | pacific | portugal | america

fn Group.countries(self) -> List<Country> {
  match self {
    :everywhere => ["FR", "PT", "US", "KI"]
    :europe => ["FR", "PT"]
    :pacific => ["US", "KI"]
    :portugal => ["PT"]
    :america => ["US"]
  }
}

pub type ShortPeriod = days(Offset) | month | tax_year | dates(from: Offset, more_days: Offset)

// A rule that's tight enough for a few tours to reach. A minimum allows at most `max_days` in its
// shortest window, and has no purpose.
pub data Limit {
  group: Group,
  max_days: Int where 0 <= it <= 12,
  period: ShortPeriod,
  counts: Counting,
  counts_transit: Bool,
  is_minimum: Bool,
  purpose: Purpose? = none,
}

// A limit that most tours break by themselves, if it's for their purpose.
pub fn Limit.tightened(self) -> Limit {
  Limit { ..self, group: :everywhere, max_days: @max_days % 4 }
}

pub fn Limit.rule(self) -> Rule {
  period: Period = match @period {
    :days(count) => :days(count + 1)
    :month => :months(1)
    :tax_year => :year_from(MonthAndDay { month: 4, day: 6 })
    :dates(offset, more_days) => {
      from = first_date.day_number() + offset
      :dates(ChosenDates {
        from: Date.from_day_number(from),
        through: Date.from_day_number(from + more_days),
      })
    }
  }

  shortest = match @period {
    :days(more_days) | :dates(_, more_days) => more_days + 1
    :month => 28
    :tax_year => 365
  }

  Rule {
    name: @group.name,
    countries: @group.countries(),
    bound: if @is_minimum {
      :minimum(max(shortest - @max_days, 1))
    } else {
      :maximum(@max_days, @counts)
    },
    period,
    counts_transit: @counts_transit,
    purpose: if @is_minimum { none } else { @purpose },
  }
}
