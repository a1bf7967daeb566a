# Notes

## Open questions about the spec
- **How small is a small group?** We take six riders at most, and the captain can set 2 to 20.
- **May one rider be both the front and the rear of a group?** We say no, so a lone rider can't depart.
- **What counts as accounted for?** The captain either excuses a rider or withdraws them, with a reason. An excuse lasts for one halt, and a withdrawal for the rest of the tour. A sighting isn't enough.
- **Should a gap later in the route stop today's departure?** If a bike couldn't cross it even on a full tank, we warn and let the convoy go, since the rider may mean to leave before it. The leg across the gap is refused when its turn comes.
- **Who may use the server?** The spec names only the captain, and riders' whereabouts are private, so every client signs in as a captain.

## Rules that must always hold
1. **Nobody is left behind.** The convoy doesn't depart, and the tour doesn't end, until every rider is present or explicitly accounted for.
2. **Everyone who rides on is in exactly one group,** and nobody else is in any.
3. **Every group is small, and has a qualified rider at the front and another at the rear.**
4. **Nobody is sent further than their fuel goes.** No leg is longer than any continuing bike's remaining range, less its reserve.
5. **We stop for fuel only when we have to.** A leg ends at the finish if every bike can get there, and otherwise at the furthest pump that they all can reach.
6. **A missing rider is listed with the last place they were seen.**
7. **What the server has confirmed isn't lost,** even if the power fails.
