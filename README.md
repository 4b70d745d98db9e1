# Days Allowed in Each Country

Someone who lives abroad may be allowed only so many days in other countries, such as 90 in any 180
in Europe. This HTTP service keeps their trips, and checks each new one against all of their limits.
It confirms a trip that fits and refuses one that doesn't, even if the limit would only be broken on
a later trip. It also says how long they could stay, and how soon they could go back.

Each traveler has a *file*, which three kinds of people use:
- **The adviser** opens the file, enters its rules and puts people on it. Only the adviser can let a
  trip break a limit, or correct travel that has already happened.
- **The client** is the traveler. They check, book, change and cancel their trips, and see how many
  days they have left.
- **An assistant,** or a spouse, does the same on the client's behalf.

## Book a trip
Start the server with `stet build && tmp/main`. Then run this in another shell, with curl and Python
installed. Ada is the adviser, Ann is her client in the Emirates, and Sam is Ann's assistant.

```sh
send() { curl -s -X "$2" "127.0.0.1:8080$3" ${1:+--oauth2-bearer "$1"} --json "$4"; }
field() { python3 -c "import json, sys; print(json.load(sys.stdin)['$1'])"; }

ADA=$(send "" POST /join '{"name": "ada", "password": "a long password"}' | field token)
SAM=$(send "" POST /join '{"name": "sam", "password": "another password"}')

# Ada opens Ann's file, puts Sam on it, and allows 90 days in any 180.
FILE=/clients/$(send "$ADA" POST /clients '{"name": "Ann", "home": "AE"}' | field id)
send "$ADA" PUT "$FILE/people/$(echo "$SAM" | field id)" '{"role": "assistant"}' > /dev/null
send "$ADA" POST "$FILE/rules" '{"name": "90 in 180", "countries": ["FR", "DE", "IT"],
  "max_days": 90, "period": {"days": 180}, "counts": "partial_days", "counts_transit": false
}' > /dev/null

# Sam books June and July in France.
send "$(echo "$SAM" | field token)" POST "$FILE/trips" '{"purpose": "family", "legs": [
  {"departure": {"country": "AE", "time": "2029-06-01T08:00"},
   "arrival":   {"country": "FR", "time": "2029-06-01T13:00"}},
  {"departure": {"country": "FR", "time": "2029-07-31T10:00"},
   "arrival":   {"country": "AE", "time": "2029-07-31T19:00"}}]}'
```

This is the answer, with its ids left out:

```json
{"id": "…", "fits": true, "overlaps": [],
 "fullest_windows": [{"rule": "…", "name": "90 in 180", "from": "2029-06-01",
                      "through": "2029-11-27", "days": 61, "max_days": 90}],
 "trips_at_risk": [],
 "stays": [{"country": "FR", "arrives": "2029-06-01", "longest_stay_days": 90,
            "leave_by": "2029-08-29", "earliest_return": "2029-08-01"}],
 "earliest_departure": "2029-06-01"}
```

The trip fits, so it's booked. A *window* is one stretch of dates that a rule limits, and the
fullest one has 61 of its 90 days used. Ann could stay until August 29, or go back as soon as August
1.

## What's proved, and what's tested
The compiler proves these for every input. The reference below explains their terms.
- **Counting.** A rule counts exactly the days that its definition gives, and none twice. It drops
  no stop but a short connection that it lets off, which is never a visit from home and straight
  back. A minimum loses exactly the dates of each passage. A rule for one purpose counts trips for
  it as usual, and never counts, refuses or names a trip with the other. Reading a file gives all of
  its rules and trips, and none of another's.
- **The count** has each rule's window, runs and days left, from the same days that a check goes by.
- **Limits.** A trip fits exactly when it overlaps no other, and no window that it touches is over a
  limit. A check names every trip that it would put over on one of that trip's own days, and only
  trips that would be over. Saving a rule or listing the trips misses none that's over on one of its
  days.
- **Booking.** A trip is saved only if it fits, is a change that needs no override, or is overridden
  by the adviser. An override has to list every trip at risk, and can't allow an overlap. What's
  saved has the legs and purpose that were checked, and no other trip is touched.
- **Changes.** A change needs no override exactly when the reference says so, and then puts no
  window over, or further over. One that adds no day and overlaps nothing is saved, unless the
  request gets an error, such as for a quota.
- **The longest stay** ends on the last date that the stop's own rules and the next trip allow, and
  every earlier date would do too. It takes a connection as a stay. A booking until then can still
  be refused, as when an earlier stop is over a limit of its own.
- **The earliest return** is the first date with no trip on it and a day to spare. After a refused
  change to a begun trip, it follows that trip and counts it as saved.
- **The earliest departure** passes over no *clear* date on which the trip fits. On a clear date the
  trip shares no date with another, and would keep every rule if no clocks changed during it. The
  search gives up before such a date only if 366 sooner ones were clear, or the trip is over a year
  long. No date is given for a change to a begun trip that doesn't fit.
- **Who may do what.** On every route, only people on a file change its trips. Only the adviser
  changes its rules, adds people, changes where the client has been on a begun trip, or takes that
  trip's days out of a count by changing its purpose. A change is found to leave the past alone
  exactly when the departures and arrivals that have happened stay the same.
- **Privacy.** A client's name, rules and trips are read only for someone on the file, or by the
  store's checks. An outsider who tries to read a file gets the same refusal whatever is stored.
  That trusts sign-in and each route to pass on its caller, and says nothing of timing.

Two things are checked on every call. An earliest departure has to pass a booking's check, and the
store's own check of each saved trip is proved to refuse an overlap or a missing override.

The proofs are about requests that finish, and trust the store to keep its rows. The rest is only
tested:
- Examples and drawn requests test how a request is read, including its local times and bare dates.
  They also test the quotas, the other routes, and that an outsider's writes reveal nothing.
- A slow, plain model (src/model.tests) checks the replies to drawn requests. That covers what a
  route hands to the proved code and does with its answer, such as when a trip is marked as
  `overridden`.
- It also checks the dates of a window of months or a fixed year, `days_outside`, the local date on
  which the next trip leaves, and how a trip is timed if no clocks change.
- Scripts test that the built server decides the largest trips on the largest files in time.
- Simulations test races, crashes and retries.

## Reference
The server listens on `HOST` and `PORT` (127.0.0.1:8080), and keeps its data in the folder `DATA`
(data). Anyone who isn't on a file gets 404 for it. A write that repeats an `Idempotency-Key` header
isn't done twice. NOTES.md has the finer rules.

| Route | Who | For |
|-|-|-|
| `POST /join`, `/login`, `/logout` | anyone | An account, its `id` and a bearer `token` |
| `GET`, `POST /clients` | any member | Their files (`?from=` takes a page's `next`), or a new one |
| `DELETE /clients/:client` | adviser | Removing the whole file |
| `GET …/people`, `…/rules`, `…/trips` | on the file | Lists. A trip's `over_limit` has its first breach of each rule |
| `PUT`, `DELETE …/people/:id` | adviser | A member's `role`: `client`, `spouse` or `assistant` |
| `POST …/rules`; `PUT`, `DELETE …/rules/:id` | adviser | Rules. Saving one names the trips that break it |
| `POST …/trips`; `PUT`, `DELETE …/trips/:id` | on the file | Booking, changing and canceling |
| `POST …/checks` | on the file | The decision on a trip, with nothing booked |
| `GET …/days?on=DATE` | on the file | The count under each rule, on a date in 2000 to 2099 |

### Rules
A rule allows `max_days` in all of its `countries` together.
- `period` is `{"days": 180}` or `{"months": 12}`, which roll, or a fixed year such as
  `{"year_from": {"month": 4, "day": 6}}`.
- Or it's *chosen dates*, such as `{"dates": {"from": "2029-07-01", "through": "2030-06-30"}}`, with
  1 to 3,660 days in 2000 to 2099. They work like a fixed year that comes once, so the rule neither
  counts nor limits any other date.
- `counts` is `partial_days`, `midnights` or `whole_days`.
- If `counts_transit` is false, a connection shorter than `transit_hours` (24) isn't counted.
- With a `purpose`, `work` or `family`, it counts only the trips with that purpose. It has no say in
  any other trip's decision, and never names it. Any other value, null, or a purpose on a minimum
  gets 400.

A *minimum* is a rule that gives `min_days_outside` in place of `max_days` and `counts`. It's from
1 to the length of the period's shortest window, taking a fixed year or chosen dates whole.
- A *passage* runs from the departure of a leg into the rule's countries to the arrival of the next
  leg out of them. It *loses* every date from the earliest local date of its departures and arrivals
  to the latest. Every other date is a full day outside.
- If `counts_transit` is false, a passage loses nothing when its only stop is a connection and
  all of it, flights included, is shorter than `transit_hours`.
- Lost dates are the rule's counted days. A window's `max_days` is its length less the minimum, so a
  leap day allows one more. For a fixed year or chosen dates, that's the whole length.
- `leave_by` allows for the dates lost on the way in and out. The way out is taken to land as many
  dates after it leaves as the passage's own last leg does, and never on an earlier date.

### Trips
A trip has a `purpose`, `work` or `family`, and `legs` from home and back, in local times. Where
a country has several time zones, add a `zone` from src/country_zones.txt. `"transit": true` on a
leg marks the stop after it as a connection, which needs a time of day on its arrival and on its
departure. Otherwise the answer is 400, and `field` names the first that's missing. Anywhere else, a
bare date means 00:00, or that date's first instant if the clocks skip 00:00, and is listed with
that time. A written time that they skip gets 400, and so does a date that they skip whole. To book
a trip that breaks a limit, the adviser adds `"override": {"trips_at_risk": […]}`, with the id of
each trip that the refusal named.

A stop isn't a connection if the leg in leaves the home country and the leg out lands in it. Its
mark is still listed, and still needs the times of day.

### The past
A trip has *begun* if its first departure, as saved, is now or earlier. Anyone but the adviser then
gets 403 `adviser_only`, whether or not the result would fit, if they:
- cancel it;
- alter, remove or add a departure or an arrival that's now or earlier, or that arrival's transit
  mark;
- change its purpose, when a rule for its saved purpose counts any of its days, even one that's
  ahead.

They may request any other change, and record a separate past trip, which is checked like any other.

### Changes
A change *adds* a day if a rule counts it for the changed trip, and not for the trip as saved.
It needs no override if it overlaps no other trip, and every window that holds an added day is then
within its limit. So a trip that's over a limit can be shortened, but moving it may be refused. If
the changed trip still touches a window that's over, the answer is 200 with `fits` false. Its
`overridden` stays as it was, until the adviser overrides again or a change makes it fit.

A corrected purpose moves the trip's days to the rules for that purpose, so it may need an override.

### Decisions
A decision comes with 201 or 200, or with 409 if a booking is refused.

| Field | Meaning |
|-|-|
| `id`, `fits` | The trip's id if it was saved, and whether it overlaps nothing and touches no window that's over |
| `overlaps` | Confirmed trips at the same time |
| `fullest_windows` | For each rule, the window with the fewest days to spare that the trip touches, and the latest on a tie |
| `trips_at_risk` | Confirmed trips that would be over a limit on one of their own days, from the last day of the `window` |
| `stays[].longest_stay_days`, `leave_by` | How long that stop could last, if the client then went home |
| `stays[].earliest_return` | The first free date with a day to spare there for this purpose, after the trip or in place of a refused one. If a change to a begun trip is refused, it's after that trip as saved |
| `earliest_departure` | The first date, from the one asked for, on which the trip would fit with the same local times, or null. It's null if a change to a begun trip doesn't fit |

### The count
The count is `{"rules": […]}`, in the order of the list of rules. It leaves out any whose chosen
dates don't hold the date.

| Field | Meaning |
|-|-|
| `rule`, `name`, `from`, `through`, `days`, `max_days` | The window that ends on the date. A fixed year, or chosen dates, is counted to date |
| `runs` | That window's counted dates in order, as `{"from", "through"}`. Runs that touch are joined |
| `days_outside` | For a minimum, that window's dates that aren't lost. Otherwise null |
| `days_left` | The fewest days to spare in any window that holds the date, with later trips counted. It's negative if one is over |

## Limits to know of
- A trip has one purpose, so each counted day of a work trip is a work day, even a Sunday.
- Anyone on the file may correct the purpose of a begun trip that no rule for that purpose counts,
  even if a rule that's added later would have counted it.
- The 403 on a purpose goes by the trip as saved. So if a change to what's ahead leaves none of its
  days counted, anyone on the file may then change its purpose.
- Every limit is "at most N days" or "at least N full days outside", so weighted years can't be
  entered.
- A transit mark is taken on trust, except on a visit from home and straight back.
- A minimum takes a date on no trip as a full day outside, so travel that isn't entered is missed.
- A sea voyage between two other countries loses nothing under a minimum.
- A bare date at a passage's end is taken as its first instant, so a connection with its flights may
  look shorter or longer than it is.
- A minimum over months may be missed only in a shorter window that ends after a trip, as when a
  leap day drops out. The booking is refused, and `days_left` shows the shortfall if it's saved, but
  no trip is named as at risk or shown as `over_limit`.
- An override needn't name an earlier trip that's over on none of its own days. That trip's
  `over_limit` stays empty, but a change that adds a day to it can be refused.
- An override accepts the count as it stands when it's sent, which may have grown since the refusal.
- A listed trip's `requested_by` is whoever last saved it.
- `leave_by` leaves no time to get home for the next trip. If that leaves on the same date, a flight
  home on it may be refused as an overlap.
- Under a minimum, `leave_by` holds for the way out that was entered, and a longer flight may have
  to leave sooner.
- The earliest return is the first date with a day to spare, even if the day of landing wouldn't
  count. So under `whole_days` a client can land a day sooner, and under a limit of 0 midnights it's
  null, though a day trip fits.
- An earliest departure shares no date with another trip, even if such a date would fit.
- An earliest departure can pass over a date, or a whole season, in which a connection is short
  enough only by the clocks. Under a minimum, a connection includes its flights.
- The search for one gives up with null if the clocks spoil a year's worth of dates that would
  otherwise do. On a trip of over a year, it may give up with null sooner.
- A person is put on a file without being asked, by any adviser who knows their id. Once they're
  taken off, or the file is deleted, a retry of one of their earlier writes, on any file, gets 409
  `already_done`.
- A time that the clocks repeat means the first, so a connection that leaves at the second looks
  shorter than it is.
- The server upgrades data from before there were minimums, so going back to such a release needs a
  backup. A release from before rules had a purpose won't start once a rule has been given one.
- After a crash, a data file that's been cut short may be taken as it is.
