# Notes

## Open questions
- **Do quantities count?** SPEC.md has none, so each part is timed as one piece. A quantity beside a part isn't applied, and the quote warns of it.
- **What if a part's bends need different stations?** It has to be in exactly one group, so a group is the parts that use the same set of stations. A station that several groups use is still charged once.
- **What is the total rounded to?** A part's time is in whole seconds without rounding, so rates and setups have to be whole seconds. The total is shown exactly, and rounded up to whole minutes. No prices are worked out.

## Rules that must always hold
1. No station's setup is charged twice in a quote, and a setup is charged exactly when a quoted part uses it.
2. A part's bending time is its bend count times the rate for its thickness. Nothing is rounded until the total.
3. No bend is put on a station that can't make it. If no station can, its part is on the unreadable list.
4. Every part read from a request is in exactly one group or on the unreadable list, and never in both.
5. Parts that can share a setup do: no other choice of stations makes the quoted parts with less setup time.
6. Every request gets a quote, and a part with a bend that couldn't be read is never quoted on its other bends.
