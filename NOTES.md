# Notes

## Open questions about the spec
- **What is a "spare link"?** The spec gives each depot one link, but also speaks of depots with spare links. Here a depot has one link, and needs one crew for each of its rows. Any crews beyond that are spare.
- **Are rest days required?** The spec asks only for the minimum rest between duties, and the link has as few rows as that allows. So a row may have seven duties. There's no limit on weekly hours or on days worked in a run.
- **Does the minimum rest apply across a rest day?** The spec speaks of consecutive days. Here it applies between any two duties, since a late sign-off and a long minimum can reach past a rest day.
- **What about a failed depot's duties?** "Every duty appears in exactly one link" can't hold for a depot that contributes no links. Its duties are in none, and the summary says so. Nobody knows how many crews it needs, so it neither lends nor borrows.

## Rules that must always hold
1. A driver always gets the depot's minimum rest between signing off and next signing on, even from the last row back to the first.
2. Every duty of a depot whose builder succeeded is in exactly one link, once, on its own day.
3. A loan never leaves the lending depot with fewer crews than its own duties need.
4. Nothing from a builder that crashed or timed out reaches the roster, and its depot is named.
5. The roster is written only after every builder has exited, and is never left half written.
6. One builder that hangs or crashes doesn't cost the other depots their links.
