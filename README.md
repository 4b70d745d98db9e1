# Days Allowed in Each Country

An HTTP service that books an expatriate's trips against rolling limits on the days spent in each
country. SPEC.md is the brief.

    stet build && tmp/main

It listens on `HOST` and `PORT` (127.0.0.1:8080), and keeps its data in the folder `DATA` (data).

## Try it
```sh
post() { curl -s "127.0.0.1:8080$1" ${TOKEN:+--oauth2-bearer "$TOKEN"} --json "$2"; }
field() { python3 -c "import json, sys; print(json.load(sys.stdin)['$1'])"; }

TOKEN=$(post /join '{"name": "ada", "password": "a long password"}' | field token)
CLIENT=$(post /clients '{"name": "Ann", "home": "AE"}' | field id)

post /clients/$CLIENT/rules '{"name": "90 in 180", "countries": ["FR", "DE", "IT"],
  "max_days": 90, "period": {"days": 180}, "counts": "partial_days", "counts_transit": false}'

post /clients/$CLIENT/trips '{"purpose": "family", "legs": [
  {"departure": {"country": "AE", "time": "2027-06-01T08:00"},
   "arrival":   {"country": "FR", "time": "2027-06-01T13:00"}},
  {"departure": {"country": "FR", "time": "2027-08-29T10:00"},
   "arrival":   {"country": "AE", "time": "2027-08-29T19:00"}}]}'
```
The trip is confirmed. Its longest stay is 90 days, and the earliest return is 2027-11-28.

## Routes
Whoever opens a client's file is its adviser. Anyone who isn't on the file gets 404. A write that
repeats an `Idempotency-Key` header isn't done twice.

| Route | Who | For |
|-|-|-|
| `POST /join`, `/login`, `/logout` | anyone | An account, its `id` and a bearer `token` |
| `GET`, `POST /clients` | any member | Their files (`?from=` takes a page's `next`), or a new one |
| `DELETE /clients/:client` | adviser | Removing the whole file |
| `GET …/people`, `…/rules`, `…/trips` | on the file | Lists. A trip's `over_limit` has its first breach of each rule |
| `PUT`, `DELETE …/people/:id` | adviser | A member's `role`: `client`, `spouse` or `assistant` |
| `POST …/rules`; `PUT`, `DELETE …/rules/:id` | adviser | Rules. Saving one names the trips that break it |
| `POST …/trips`; `PUT`, `DELETE …/trips/:id` | on the file | Booking, changing and canceling |
| `POST …/checks` | on the file | The decision on a trip, with nothing booked |

**A rule** allows `max_days` in all of its `countries` together.
- `period` is `{"days": 180}` or `{"months": 12}`, which roll, or a fixed year such as
  `{"year_from": {"month": 4, "day": 6}}`.
- `counts` is `partial_days`, `midnights` or `whole_days`.
- If `counts_transit` is false, a connection shorter than `transit_hours` (24) isn't counted.

**A trip** has a `purpose`, `work` or `family`, and `legs` from home and back, in local times. Where
a country has several time zones, add a `zone` from src/country_zones.txt. `"transit": true` on a
leg marks the stop after it as a connection. To book a trip that breaks a limit, the adviser adds
`"override": {"trips_at_risk": […]}`, with the id of each trip that the refusal named.

**The past.** A departure or arrival has happened if its moment is now or earlier, and a trip has
begun if its first departure, as saved, has happened. When a client, spouse or assistant changes a
trip that has begun, the departures and arrivals that have happened must stay exactly the same: none
altered, removed or added. Otherwise, or if they cancel it, the answer is 403 `adviser_only`,
whether or not it would fit, and nothing is saved. So only the adviser records an early return after
the event.

Anyone on the file may change what's ahead to other times that are ahead, change a trip's purpose,
change or cancel a trip that hasn't begun, and record a separate past trip. The adviser may correct
anything, subject to the limits.

**A decision** comes with 201 or 200, or with 409 if a booking is refused.

| Field | Meaning |
|-|-|
| `id`, `fits` | The trip's id if it was saved, and whether it needed no override |
| `overlaps` | Confirmed trips at the same time |
| `fullest_windows` | For each rule, the fullest window that the trip touches |
| `trips_at_risk` | Confirmed trips that would be over a limit, from the last day of the `window` |
| `stays[].longest_stay_days`, `leave_by` | How long that stop could last, if the client then went home |
| `stays[].earliest_return` | The first free date with a day to spare there, after the trip, or in place of a refused one |
| `earliest_departure` | The first date to which a refused trip could be moved, or null |

## What's proved, and what's tested
**Proved,** for calls that return:
- A window's count is exactly the counted days in it, with none counted twice.
- Given a visit's local dates, each rule counts the days that its definition says.
- Given those days, a trip is found to fit exactly when it overlaps no other trip, and no window
  that it touches is over a limit, including those that end after it.
- A rule's check names every confirmed trip that the new one would put over the limit, and the test
  of an override passes only if it lists them all and nothing overlaps.
- Given each departure's and arrival's moment, a change to a trip that has begun is found to keep
  its past exactly when those that have happened are the same before and after, with the arrivals'
  transit marks. The client is then in the same country as before at every moment until now.
- A client's name, rules and trips are read only for someone on the file, or by the store's checks.

**Checked on every change:** a saved trip fits or has the adviser's override, only people on a file
change its trips, and only the adviser changes its rules, adds people, or changes the past of a trip
that has begun.

**Only tested:** turning local times and legs into visits, where a window of months starts, the
longest stay and earliest departure (against trying each date), the earliest return (by one
example), that the others on a file can still change what's ahead, the routes and their replies,
races, crashes and retries.
