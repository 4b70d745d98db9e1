# Notes

## Open questions
- **Can a rule limit days at home?** I took it that limits are on travel. A trip starts and ends in
  the client's home country, and a rule that names that country is refused, since its count would
  be too low. A client who moves needs a new file.
- **What is "the earliest return"?** I took it as the first date on which the client may be in that
  country again. A refused trip also gets the first date to which all of it could be moved.
- **May a trip ever break a limit?** The spec says "never silently", and past travel has to be
  recorded as it happened. So the adviser alone can override a refusal, and only by naming every
  confirmed trip that it puts at risk.
- **Do spouses travel too?** A file counts one person's days. A spouse requests trips for the
  client, and needs a file of their own for their own days.
- **Are there limits other than "at most N days"?** I took it that there aren't. Weighted years and
  minimums can't be entered. The 330 days of the US physical presence test can be approximated as
  at most 35 days in the US, but that misses days which are lost over international waters.

## What must always hold
1. A trip that's confirmed for me breaks no limit in any window that it touches, even one that ends
   after I'm back, unless my adviser overrides the refusal.
2. A new trip never makes one of my confirmed trips break a limit, unless my adviser has named that
   trip and accepted the risk.
3. Each rule counts my days by its own definition and the country's own clock, and no day twice.
4. I'm never booked on two trips at once.
5. The longest stay and the earliest return that I'm told are within my limits, and a day more or a
   day sooner isn't.
6. Only the people on my file see or book my travel, and only my adviser changes my rules or
   rewrites travel that has happened.
7. A trip that was confirmed isn't lost, and a retry doesn't book it twice.
