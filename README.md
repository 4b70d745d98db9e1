# Days Allowed in Each Country

An HTTP service that books an expatriate's trips against rolling limits on the days spent in each
country. SPEC.md is the brief.

    stet build && tmp/main

It listens on `HOST` and `PORT` (127.0.0.1:8080), and keeps its data in the folder `DATA` (data). It
upgrades data from before minimums, so going back to such a release needs a backup. A release from
before rules had a purpose won't start once a rule has been given one.

## Try it
```sh
post() { curl -s "127.0.0.1:8080$1" ${TOKEN:+--oauth2-bearer "$TOKEN"} --json "$2"; }
field() { python3 -c "import json, sys; print(json.load(sys.stdin)['$1'])"; }

TOKEN=$(post /join '{"name": "ada", "password": "a long password"}' | field token)
CLIENT=$(post /clients '{"name": "Ann", "home": "AE"}' | field id)

post /clients/$CLIENT/rules '{"name": "90 in 180", "countries": ["FR", "DE", "IT"],
  "max_days": 90, "period": {"days": 180}, "counts": "partial_days", "counts_transit": false}'

post /clients/$CLIENT/trips '{"purpose": "family", "legs": [
  {"departure": {"country": "AE", "time": "2027-06-01T08:00"},
   "arrival":   {"country": "FR", "time": "2027-06-01T13:00"}},
  {"departure": {"country": "FR", "time": "2027-08-29T10:00"},
   "arrival":   {"country": "AE", "time": "2027-08-29T19:00"}}]}'
```
The trip is confirmed. Its longest stay is 90 days, and the earliest return is 2027-11-28.

## Routes
Whoever opens a client's file is its adviser. Anyone who isn't on the file gets 404. A write that
repeats an `Idempotency-Key` header isn't done twice.

| Route | Who | For |
|-|-|-|
| `POST /join`, `/login`, `/logout` | anyone | An account, its `id` and a bearer `token` |
| `GET`, `POST /clients` | any member | Their files (`?from=` takes a page's `next`), or a new one |
| `DELETE /clients/:client` | adviser | Removing the whole file |
| `GET …/people`, `…/rules`, `…/trips` | on the file | Lists. A trip's `over_limit` has its first breach of each rule |
| `PUT`, `DELETE …/people/:id` | adviser | A member's `role`: `client`, `spouse` or `assistant` |
| `POST …/rules`; `PUT`, `DELETE …/rules/:id` | adviser | Rules. Saving one names the trips that break it |
| `POST …/trips`; `PUT`, `DELETE …/trips/:id` | on the file | Booking, changing and canceling |
| `POST …/checks` | on the file | The decision on a trip, with nothing booked |
| `GET …/days?on=DATE` | on the file | The count under each rule, on a date in 2000 to 2099 |

**A rule** allows `max_days` in all of its `countries` together.
- `period` is `{"days": 180}` or `{"months": 12}`, which roll, or a fixed year such as
  `{"year_from": {"month": 4, "day": 6}}`.
- Or it's *chosen dates*, such as `{"dates": {"from": "2029-07-01", "through": "2030-06-30"}}`, with
  1 to 3,660 days in 2000 to 2099. They work like a fixed year that comes once, so the rule neither
  counts nor limits any other date.
- `counts` is `partial_days`, `midnights` or `whole_days`.
- If `counts_transit` is false, a connection shorter than `transit_hours` (24) isn't counted.
- With a `purpose`, `work` or `family`, it counts only the trips with that purpose. For any other
  trip it has no entry in `fullest_windows`, `trips_at_risk` or `over_limit`, and no say in
  `leave_by` or the earliest dates. Any other value, null, or a purpose on a minimum gets 400.

**A minimum** is a rule that gives `min_days_outside` in place of `max_days` and `counts`. It's from
1 to the length of the period's shortest window, taking a fixed year or chosen dates whole.
- A *passage* runs from the departure of a leg into the rule's countries to the arrival of the next
  leg out of them. It *loses* every date from the earliest local date of its departures and arrivals
  to the latest. Every other date is a full day outside.
- If `counts_transit` is false, a passage loses nothing when its only stop is a connection and
  all of it, flights included, is shorter than `transit_hours`.
- Lost dates are the rule's counted days. A window's `max_days` is its length less the minimum, so a
  leap day allows one more. For a fixed year or chosen dates, that's the whole length.
- `leave_by` allows for the dates lost on the way in and out. The way out is taken to land as many
  dates after it leaves as the passage's own last leg does, and never on an earlier date.

**A trip** has a `purpose`, `work` or `family`, and `legs` from home and back, in local times. Where
a country has several time zones, add a `zone` from src/country_zones.txt. `"transit": true` on a
leg marks the stop after it as a connection, which needs a time of day on its arrival and on its
departure. Otherwise the answer is 400, and `field` names the first that's missing. Anywhere else, a
bare date means 00:00, or that date's first instant if the clocks skip 00:00, and is listed with
that time. A written time that they skip gets 400, and so does a date that they skip whole. To book
a trip that breaks a limit, the adviser adds `"override": {"trips_at_risk": […]}`, with the id of
each trip that the refusal named.

A stop isn't a connection if the leg in leaves the home country and the leg out lands in it. Every
rule counts it as if it had no mark, though the mark is listed, and still needs its times of day.

**The past.** A departure or arrival has happened if its moment is now or earlier, and a trip has
begun if its first departure, as saved, has happened. When a client, spouse or assistant changes a
trip that has begun, the departures and arrivals that have happened must stay exactly the same: none
altered, removed or added. A transit mark is part of its leg's arrival. Otherwise, or if they cancel
it, the answer is 403 `adviser_only`, whether or not it would fit, and nothing is saved. So only the
adviser records an early return after the event.

They get the same answer if they change the purpose of a trip that has begun, and a rule that gives
its saved purpose counts any day of it as saved, even one that's still ahead.

Anyone on the file may change what's ahead to other times that are ahead, change any other trip's
purpose, change or cancel a trip that hasn't begun, and record a separate past trip, which is
checked like any other. The adviser may correct anything.

**A change** *adds* a day if a rule counts it for the changed trip, and not for the trip as saved.
It needs no override if it overlaps no other trip, and every window that holds an added day is then
within its limit. So a trip that's over a limit can be shortened, but moving it may be refused. If
the changed trip still touches a window that's over, the answer is 200 with `fits` false. Its
`overridden` stays as it was, until the adviser overrides again or a change makes it fit.

When a purpose is corrected, the trip's days leave the rules for its old purpose at once, and are
added to those for the new one, so the correction may need an override.

**A decision** comes with 201 or 200, or with 409 if a booking is refused.

| Field | Meaning |
|-|-|
| `id`, `fits` | The trip's id if it was saved, and whether it overlaps nothing and touches no window that's over |
| `overlaps` | Confirmed trips at the same time |
| `fullest_windows` | For each rule, the window with the fewest days to spare that the trip touches, and the latest on a tie |
| `trips_at_risk` | Confirmed trips that would be over a limit, from the last day of the `window` |
| `stays[].longest_stay_days`, `leave_by` | How long that stop could last, if the client then went home |
| `stays[].earliest_return` | The first free date with a day to spare there for the purpose that was asked for, after the trip, or in place of a refused one. If a change to a trip that has begun is refused, it's after that trip as saved |
| `earliest_departure` | The first date, from the one asked for, on which the trip would fit with the same local times, or null. It's always null if a change to a trip that has begun doesn't fit, even one that's saved |

**The count** is `{"rules": […]}`, in the order of the list of rules. It leaves out any whose chosen
dates don't hold the date.

| Field | Meaning |
|-|-|
| `rule`, `name`, `from`, `through`, `days`, `max_days` | The window that ends on the date. A fixed year, or chosen dates, is counted to date |
| `runs` | That window's counted dates in order, as `{"from", "through"}`. Runs that touch are joined |
| `days_outside` | For a minimum, that window's dates that aren't lost. Otherwise null |
| `days_left` | The fewest days to spare in any window that holds the date, with later trips counted. It's negative if one is over |

## Limits to know of
- A trip has one purpose, so each counted day of a work trip is a work day, even a Sunday.
- Anyone on the file may correct the purpose of a begun trip that no rule for that purpose counts,
  even if a rule that's added later would have counted it.
- The 403 on a purpose goes by the trip as saved. So if a change to what's ahead leaves none of its
  days counted, anyone on the file may then change its purpose.
- Every limit is "at most N days" or "at least N full days outside", so weighted years can't be
  entered.
- A transit mark is taken on trust, except on a visit from home and straight back.
- A minimum takes a date on no trip as a full day outside, so travel that isn't entered is missed.
- A sea voyage between two other countries loses nothing under a minimum.
- A bare date at a passage's end is taken as its first instant, so a connection with its flights may
  look shorter or longer than it is.
- A minimum over months may be missed only in a shorter window that ends after a trip, as when a
  leap day drops out. The booking is refused, and `days_left` shows the shortfall if it's saved, but
  no trip is named as at risk or shown as `over_limit`.
- An override needn't name an earlier trip that's over on none of its own days. That trip's
  `over_limit` stays empty, but a change that adds a day to it can be refused.
- An override accepts the count as it stands when it's sent, which may have grown since the refusal.
- A listed trip's `requested_by` is whoever last saved it.
- `leave_by` leaves no time to get home for the next trip. If that leaves on the same date, a flight
  home on it may be refused as an overlap.
- Under a minimum, `leave_by` holds for the way out that was entered, and a longer flight may have
  to leave sooner.
- The earliest return is the first date with a day to spare, even if the day of landing wouldn't
  count. So under `whole_days` a client can land a day sooner, and under a limit of 0 midnights it's
  null, though a day trip fits.
- An earliest departure passes over a date on which the trip would share a date with another, even
  if it would fit.
- It may pass over a date on which a connection is short enough only because of the clocks, and
  that can be a whole season. Under a minimum, a connection includes its flights.
- It's null if the clocks spoil a year's worth of dates that would otherwise do. On a trip of over a
  year, the search may give up sooner, also with null.
- A person is put on a file without being asked, by any adviser who knows their id. Once they're
  taken off, or the file is deleted, a retry of one of their earlier writes, on any file, gets 409
  `already_done`.
- A time that the clocks repeat means the first, so a connection that leaves at the second looks
  shorter than it is.
- After a crash, a data file that's been cut short may be taken as it is.

## What's proved, and what's tested
The proofs have three gaps in common:
- **They start from a saved rule and a parsed trip.** Reading a request into those, which includes
  turning its local times into moments, is only tested. So is where a window of months or a fixed
  year starts, and how long it is.
- **They stop short of the reply.** Apart from *Booking*, *Every route* and *Privacy*, it's only
  tested that a route hands the right file and trip to the proved code, and writes out its answer.
- **They're about requests that finish,** and trust the store to keep its rows. That a decision
  comes in time on a large file is only tested.

**Proved:**
- *Counting.* A rule counts exactly the days that its definition gives for each unbroken time in its
  countries. No stop is dropped, except a short connection that the rule lets off, and a window
  counts no day twice. A visit from home and straight back is never let off, whatever its mark.
  Reading a file gives all of its rules and trips, and none of another file's.
- *A rule for one purpose* counts a trip with that purpose just as it would without one, and no day
  of a trip with the other. It gives that other trip no fullest window, never refuses it, and never
  names it as at risk or over the limit.
- *A minimum* loses exactly the dates of each passage. So no date at a stop in its countries, or on
  the legs in and out, is a full day outside, except on a short connection that it lets off. A
  window's limit is its length less the minimum.
- *The count.* Each rule's window, runs and days left are as described above, and come from the same
  days that a check goes by. Every rule is there in order, unless its chosen dates don't hold the
  date. `days_outside` is only tested.
- *Limits.* A trip is found to fit exactly when it overlaps no other trip, and no window that it
  touches is over a limit, including those that end after it. Two trips that would have the client
  away at the same moment are always found to overlap.
- *Trips at risk.* A check names every confirmed trip that the new one would put over a limit on one
  of that trip's own days, and names only trips that would be over. Saving a rule, or listing the
  trips, finds every trip that's over on one of its days.
- *Changes.* A change is found to need no override exactly when it overlaps no other trip, and no
  window that holds an added day is over a limit. It then puts no window over a limit, or further
  over one. A change that adds no day and overlaps nothing is saved, unless the request gets an
  error, such as for changing the past or for a quota.
- *Booking.* A trip is saved only if it fits, or it's a change that needs no override, or the
  adviser overrides it. An override has to list every trip at risk, and can't allow an overlap.
  What's saved has the legs and purpose that were checked, and no other trip is touched.
- *The longest stay.* `leave_by` is the last date to which a stop could run, going by the rules for
  its country and the trip's purpose, and by the date that the next trip leaves. Every earlier date
  from the arrival would do too. It takes a connection as an ordinary stay, and a minimum's way in
  and out as described above. A booking until that date can still be refused, since it leaves no
  time to get home for the next trip, and an earlier stop may be over a limit of its own.
- *The earliest return* is the first date with no trip on it that has a day to spare, in every
  window of each rule for that country and the purpose that was asked for. If a change to a trip
  that has begun is refused, the return is after that trip as saved, and counts its days under its
  saved purpose. In other cases it's only tested that the return comes after a trip that's accepted
  and counts its days, or takes the place of one that's refused.
- *The earliest departure* isn't given for a change to a trip that has begun, unless that fits.
  That it's then the trip's own date is only tested.
- *The past.* A client, spouse or assistant is found to leave a begun trip's past alone exactly when
  its departures and arrivals that have happened stay the same, with the arrivals' transit marks.
  The client is then in the same country as before at every moment until now.
- *Every route.* Only people on a file change its trips. Only the adviser changes its rules, adds
  people, changes the past of a trip that has begun, or takes such a trip's days out of a count by
  changing its purpose. The store also checks these on every change.
- *Privacy.* A client's name, rules and trips are read only for someone on the file, or by the
  store's checks. An outsider who asks for a file's people, rules, trips or count, or for a check,
  gets the same refusal whatever is stored, even if there's no such file. That trusts sign-in, and
  each of those five routes to pass on its caller. It says nothing of timing.

**Checked on every change,** whichever route makes it: the store saves a trip only if it fits, or
it's a change that needs no override, or the adviser overrides it. That check is proved to refuse:
- an overlap;
- a broken limit that the adviser hasn't overridden, or another trip put over a limit without being
  named, unless it's a change that needs no override;
- with no override, a further lost date in a window that's then short of a minimum.

**Checked on every decision:** no earliest departure is given until the trip, moved to that date,
has passed the same check as a booking. For a change, that check leaves out the trip as saved.

**Only tested:**
- Against a slow, plain model (src/model.tests): where a window of months or a fixed year starts
  and how long it is, the local date on which the next trip leaves, and what the server replies to
  drawn bookings, changes, corrected purposes, overrides and counts across time zones. That includes
  that a trip which fits is really saved, and when it's marked as `overridden`.
- That no date before the earliest departure would do, against trying each date for drawn trips.
  That includes that a rule for the other purpose doesn't delay it. The limits above say which
  dates it does pass over.
- That a connection is refused without its times of day, on drawn requests in several spellings.
- That a bare date is its first instant, wherever any zone's clocks skip or repeat 00:00.
- That an outsider's writes, and the replies about their own files, are the same with and without a
  client's trip and rule.
- By examples: turning a request's local times into moments, the replies to a change of what's
  ahead, which rules are refused and how they're listed, the other routes, and the four quotas, each
  at its limit.
- On the built server: that the longest trip gets its decision in time under each kind of rule, that
  an override can name every trip on a full file, and that such a trip can then be shortened.
  That file's count is read under 20 rules, and the trip's purpose is corrected under 20 for work.
  On a file of 2,400 trips and 20 rules, a decision comes in time even if the clocks spoil a year's
  worth of departures for a trip of 50 legs.
- By simulation: races, crashes and retries.
