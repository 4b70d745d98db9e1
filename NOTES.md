# Notes

## Open questions
There are none.

## What must always hold
1. Without my adviser's override, no booking or change adds a counted day to a window that's then
   over a limit, even one that ends after I'm back. Under a minimum, that means losing a further
   date in a window that's then short of it.
2. A new trip never makes one of my confirmed trips break a limit, unless my adviser has named that
   trip and accepted the risk.
3. Each rule counts my days by its own definition and the country's own clock, and no day twice.
   The days that I'm shown are exactly those that my bookings are checked against.
4. I'm never booked on two trips at once.
5. The longest stay that I'm told is within my limits, and a day more isn't. Under a minimum, that
   holds for the way out that was entered, and a longer flight may have to leave sooner. The
   earliest return that I'm told is the first free date with a day to spare, even if the day of
   landing wouldn't count.
6. Only the people on my file see or book my travel, and only my adviser changes my rules.
7. A trip that was confirmed isn't lost, and a retry doesn't book it twice.
8. Once a trip has begun, only my adviser can change where I've already been on it, or take its
   days out of a count by changing its purpose.
9. Anyone on my file can shorten or lengthen the rest of my trip within my limits, even while I'm
   away. If I'm over a limit, they can still make a change that adds no counted day and overlaps
   nothing. Rule 8 and the quota on legs outrank this.
10. If a change to a trip that has begun is refused, the earliest return that I'm told is after that
    trip, and allows for its days. If such a change doesn't fit, whether or not it's saved, I'm
    told no earliest departure.
11. A date that I spend partly in a minimum's countries, or traveling to or from them, is never a
    full day outside, apart from a short connection that the rule lets off.
12. A rule for one purpose counts my trips of that purpose just as it would without one, and my
    other trips not at all.
13. A visit from home and straight back is counted the same with or without a transit mark.
14. Within the quotas, the search for my earliest departure never costs me a booking, a change or
    its decision.

## Other rules
- No rule names the client's home country, since its count would be too low. A client who moves
  needs a new file.
- A file counts one person's days, so a spouse needs a file of their own for their own days.
- A minimum has to fit the windows that take in February 2100, which has no leap day. So the most
  for 48 months is 1,460.
- A midnight belongs to the day that it ends, and the time 00:00 to the date that it begins.
- A stay that crosses time zones runs from the earliest local date of its arrivals and departures to
  the latest. Its first date is whole if one of those is at that date's first instant.
- Travel between two of a rule's countries is time in them, so a chain of connections isn't transit.
- A transit mark on the last leg marks no stop, so its arrival may be a bare date.
- An earliest departure keeps the time that a bare date is listed with. So one that's listed at
  01:00 stays at 01:00, and one at 00:00 passes over a date that has none.
- A day that a change adds is judged as added even if another trip already counts it.
- If the adviser sends an override with a change that needs none, the change is saved. The override
  marks the trip only if the trip doesn't fit, and each trip at risk is named.
- A longest stay counts the dates of arrival and departure. If nothing limits it, it runs to
  2099-12-31.
- An earliest return is counted from the trip's dates, so it can be before today.
- Anyone but the adviser may take themselves off a file. A file's adviser can't be changed, and an
  account can't be deleted.
- Travel is in the years 2000 to 2099, and a period is at most 3,660 days or 120 months. A trip has
  at most 50 legs.
- The quotas are 5,000 legs, 20 rules and 100 people on a file, and 1,000 clients for an adviser. A
  request that would go over one gets 409 `over_quota`, even a change that adds no counted day.
