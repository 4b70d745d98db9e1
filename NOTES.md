# Notes

## Open questions
There are none.

## What must always hold
1. Without my adviser's override, no booking or change adds a day to a window that's then over a
   limit, even one that ends after I'm back.
2. A new trip never makes one of my confirmed trips break a limit, unless my adviser has named that
   trip and accepted the risk.
3. Each rule counts my days by its own definition and the country's own clock, and no day twice.
4. I'm never booked on two trips at once.
5. The longest stay that I'm told is within my limits, and a day more isn't. Under a minimum, that
   holds for the way out that was entered, and a longer flight may have to leave sooner. The
   earliest return that I'm told is the first free date with a day to spare, even if the day of
   landing wouldn't count.
6. Only the people on my file see or book my travel, and only my adviser changes my rules.
7. A trip that was confirmed isn't lost, and a retry doesn't book it twice.
8. Only my adviser can change where I've already been on a trip that has begun.
9. While I'm away, anyone on my file can still shorten or lengthen the rest of my trip, within my
   limits.
10. Anyone on my file can make a change that adds no counted day, leaves my past alone and overlaps
    nothing, even if I'm over a limit. Rule 16 outranks this.
11. If a change to a trip that has begun is refused, the earliest return that I'm told is after that
    trip, and allows for its days. If such a change doesn't fit, whether or not it's saved, I'm
    told no earliest departure.
12. Without my adviser's override, no booking or change loses me a further date in a window that's
    then short of my minimum.
13. A date that I spend partly in a minimum's countries, or traveling to or from them, is never a
    full day outside, apart from a short connection that the rule lets off.
14. The days that I'm shown are exactly those that my bookings are checked against.
15. A rule for one purpose counts my trips of that purpose just as it would without one, and my
    other trips not at all.
16. Once a trip has begun, only my adviser can take its days out of a count by changing its purpose.
17. A visit from home and straight back is counted the same with or without a transit mark.
18. Within the quotas, the search for my earliest departure never costs me a booking, a change or
    its decision.

## Other rules
- No rule names the client's home country, since its count would be too low. A client who moves
  needs a new file.
- Only the adviser overrides a refusal, and only by naming each confirmed trip that's put at risk.
- A file counts one person's days. A spouse requests trips for the client, and needs a file of their
  own for their own days.
- Every limit is "at most N days" or "at least N full days outside", so weighted years can't be
  entered.
- A minimum has to fit the shortest window that could be checked. Some of those take in February
  2100, which has no leap day, so the most for 48 months is 1,460.
- A rule never limits a date outside its chosen dates, so a change may add such a date freely.
- A rule for one purpose has no say in a trip with the other: it doesn't refuse it, name it as at
  risk, or limit its longest stay or its earliest departure. A minimum can't have a purpose.
- A corrected purpose adds the trip's days to each rule for the new purpose. So by rule 1 it needs
  an override if a window that holds one of them is then over, even though the legs are the same.
- A midnight belongs to the day that it ends, and the time 00:00 to the date that it begins.
- A stay that crosses time zones runs from the earliest local date of its arrivals and departures to
  the latest. Its first date is whole if one of those is at that date's first instant.
- A written time that the clocks skip is refused, and one that they repeat means the first.
- A bare date stands for the time that it's listed with, and an earliest departure keeps that time.
  So one that's listed at 01:00 stays at 01:00, and one at 00:00 passes over a date that has none.
- A transit mark on the last leg marks no stop, so its arrival may be a bare date.
- Travel between two of a rule's countries is time in them, so a chain of connections isn't transit.
- Past travel is checked like any trip, so only the adviser can record an overstay.
- A day that a change adds is judged as added even if another trip already counts it.
- If the adviser sends an override with a change that needs none, the change is saved. The override
  marks the trip only if the trip doesn't fit, and each trip at risk is named.
- A leg's transit mark is part of its arrival, so only the adviser changes it after that.
- A longest stay counts the dates of arrival and departure, and treats a connection as a stay. It
  ends by the date that the next trip leaves, with no time to get home for that trip. A minimum
  does count the dates lost on the way in and out. If nothing limits it, it runs to 2099-12-31.
- A longest stay goes by the rules for its own country and purpose, in the windows that it touches.
  So a stop has one even if an earlier stop is over a limit elsewhere.
- A confirmed trip is at risk if a window that ends on one of its own days is over a limit. So an
  override needn't name an earlier trip that's over on none of its own days.
- A minimum that's only missed after a trip ends, as when a leap day drops out of the window,
  refuses the booking and shows in `days_left`, but puts no trip at risk or `over_limit`.
- An earliest return, or a date to which a trip could be moved, shares no date with another trip.
- An earliest return is for another trip with the purpose that was asked for. If a change to a trip
  that has begun is refused, that trip's days count under the purpose that it's saved with.
- An earliest return is counted from the trip's dates, so it can be before today.
- An earliest departure keeps the trip's local times. It may pass over a date on which the trip fits
  only because a change of the clocks shortens a connection, and it's null if the clocks spoil a
  year's worth of dates that would otherwise do. Under a minimum, a connection includes its flights.
- For the sake of rule 18, the search may give up sooner, with null, on a trip of over a year whose
  dates are spoiled by several rules in turn.
- A person is put on a file by their member id, without being asked, and may take themselves off.
  A file's adviser can't be changed, and an account can't be deleted.
- Once someone is taken off a file, or their adviser deletes it, a repeat of any of their earlier
  writes gets 409 `already_done`, and not its first reply.
- Travel is in the years 2000 to 2099, and a period is at most 3,660 days or 120 months. A trip has
  at most 50 legs, a file 5,000 legs, 20 rules and 100 people, and an adviser 1,000 clients.
- The quota on legs outranks rule 10. A change that takes a file over it gets 409 `over_quota`, even
  if it adds no counted day.
