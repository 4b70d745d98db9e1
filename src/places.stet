// Countries, and what their clocks show.
import time { Date }
import tzdata
import zone { LocalTime, Zone }
import ./days { Day }

// Each line has a country's code and then its zones. It's from zone.tab in IANA's tz database
// 2025b, with Kosovo added, and without Busingen, whose clocks are Berlin's. Saved trips name
// these, so add to the file but don't remove from it.
const zone_table: [u8] = embed "country_zones.txt"
const country_zones: Map<Text, List<Text>> = read_zone_table()

fn read_zone_table() -> Map<Text, List<Text>> {
  var zones = Map<Text, List<Text>>()
  text = zone_table.utf8() else panic("the table is ASCII")
  for line in text.lines() {
    words = line.words().list()
    for name in words[1..] { zones.get_or_insert(words[0], []).push(name) }
  }

  zones
}

pub type Country = Text where country_zones.has(it), "must be an ISO country code, such as US or GB"

const first_year = 2000
const last_year = 2099
pub const last_day: Day = Date { year: last_year, month: 12, day: 31 }.day_number()
pub type TravelDay = Int where 0 <= it <= last_day

pub type TravelDate = Date
  where first_year <= it.year <= last_year, "must be in the years 2000 to 2099"

// A departure or an arrival. Days are counted by `local`, and `at` puts waypoints in order.
pub data Waypoint { country: Country, zone: Text, local: LocalTime, at: Moment, starts_day: Bool }
  where first_year <= local.date.year <= last_year

pub type PlaceError = zone_needed | foreign_zone | skipped_time | out_of_range

// `zone_name` may be left out if the country has only one.
pub fn Waypoint.new(country: Country, zone_name: Str?, local: LocalTime) -> Waypoint {
  claim if succeeds { result.country == country and result.local == local }

  if not (first_year <= local.date.year <= last_year) { fail PlaceError.out_of_range }

  name = choose_zone(country, zone_name)
  clock = clock_of(name)
  at = match clock.to_moment(local) {
    :unique(moment) | :ambiguous(moment, _) => moment
    :skipped(_, _) => fail PlaceError.skipped_time
  }

  Waypoint { country, zone: name, local, at, starts_day: at == clock.start_of_day(local.date) }
}

// The same at a date's first instant, which is later than 00:00 if the clocks skip that.
pub fn Waypoint.at_start_of(country: Country, zone_name: Str?, date: Date) -> Waypoint {
  claim if succeeds { result.country == country and result.local.date == date }

  if not (first_year <= date.year <= last_year) { fail PlaceError.out_of_range }

  clock = clock_of(choose_zone(country, zone_name))
  local = clock.to_local(clock.start_of_day(date))
  if local.date != date { fail PlaceError.skipped_time }

  Waypoint(country, zone_name, local)
}

fn choose_zone(country: Country, zone_name: Str?) -> Text {
  names = country_zones.get(country) else panic("a Country is in the table")
  if zone_name is some(name) {
    return names.first_where(known => known == name) else fail PlaceError.foreign_zone
  }

  [only] = names else fail PlaceError.zone_needed
  only
}

// Each zone is loaded as the program is built, with its changes listed, since the search for an
// earliest departure asks for tens of thousands of local times.
const clocks: Map<Text, Zone> = Map.of(
  country_zones.values().flat_map(names => copy names),
  name => (copy name, listed_zone(name)),
)

// The zone from a year before any travel until a year after it.
fn listed_zone(name: Str) -> Zone {
  clock = tzdata.load(name) else panic("tzdata has every zone in the table")
  from = Date { year: first_year - 1, month: 1, day: 1 }.start_of_day()
  until = Date { year: last_year + 2, month: 1, day: 1 }.start_of_day()
  var changes = List<(Moment, zone.Offset)>(), moment = from
  while clock.next_change(moment) is some(change) and change < until {
    changes.push((change, clock.offset_at(change)))
    moment = change
  }

  Zone.from_changes(clock.offset_at(from), changes)
}

fn clock_of(name: Str) -> read Zone {
  clocks.get(name) else panic("a waypoint's zone is in the table")
}

// The local date.
pub fn Waypoint.day(self) -> TravelDay {
  claim result == time.epoch_day(@local.date)

  @local.date.day_number()
}

// The same time of day in the same place, some days later. It's none if the clocks skip that time,
// or it's past the last year.
pub fn Waypoint.delayed(self, delay: Int) -> Waypoint? {
  claim if result is some(later) {
    later.country == @country
      and later.zone == @zone
      and later.local.time == @local.time
      and later.day() == @day() + delay
  }

  local = LocalTime { ..@local, date: try @local.date.plus_days(delay) }
  Waypoint(@country, @zone, local) catch _ { none }
}

// This waypoint as it would be if its clocks hadn't changed since `moment`.
pub fn Waypoint.on_clocks_of(self, moment: Moment) -> Waypoint {
  clock = clock_of(@zone)
  change = clock.offset_at(@at).seconds - clock.offset_at(moment).seconds
  is_midnight = @local.date.at(@local.time) == @local.date.start_of_day()
  Waypoint { ..self, at: @at + 1s * change, starts_day: is_midnight }
}

// The date at this place at another moment.
pub fn Waypoint.day_at(self, moment: Moment) -> Day {
  clock_of(@zone).to_local(moment).date.day_number()
}
