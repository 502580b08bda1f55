# Notes

## Open questions
- **What is a "party"?** The spec doesn't say. Here it's a lone traveler, or a family that's moving
  together. A desk's capacity counts parties. Every other figure counts people.
- **Who wins when a wait and its timeout end in the same instant?** Here the wait does, so a party
  whose desk comes free just as its patience runs out is served.

## Rules that must always hold
1. A desk never serves more parties than its capacity.
2. A closing desk finishes the parties that it has, and calls nobody new.
3. A wait that races a timeout has exactly one outcome: nobody is both served and gives up.
4. Arrivals always equal departures plus the people still in the hall.
5. The clock never runs backward, and never jumps over an event.
6. The same scripts and seed give the same day, whoever's diary is being read.
7. A line is first come, first served, and nobody stands in it while one of its desks is free.
