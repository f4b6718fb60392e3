# Notes

## Open questions
SPEC.md is silent on these. Each has the answer that the program gives today.

1. **May markers use all eight lines?** No. Markers are 1 to 127, and the eighth line is kept for
   messages, so that no part of a message can be taken for a marker.
2. **Do a trial's details go before or after its marker?** Right after it. A trial then never has a
   reason to look back at an earlier message.
3. **Which sample is a marker's exact position, if its lines don't all change at once?** The first
   one in which any line has changed. The table also gives the sample at which they had settled.
4. **Is a brief 0 between two equal values a glitch?** No, it separates two values, however brief it
   is. A brief flicker to any other number doesn't.

## Rules that must always hold
1. Every marker goes out at exactly the time that I planned, and no message overlaps one.
2. A plan without room for its messages is refused, and a plan with room isn't.
3. Two equal values in succession remain two values.
4. A brief glitch never becomes an event, and never moves one off the sample where it began.
5. A trial never silently takes the details of another trial, or of another block's header.
6. A trial whose details are damaged or missing is flagged, and its marker stays in the table.
7. What I put in the plan is what I get back from a good recording.
