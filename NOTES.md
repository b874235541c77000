# Notes

## Open questions about the spec
This was decided here, and is the owner's to overrule.

1. **How is a grant kept if its date falls after a division that parts it from an old building?** That
   happens when it replaces a building that's dated on or after a coming division, and one on another
   part. The register is refused if the new building names both. So README.md says to leave out those
   on other parts. They then count on top of it at once, and not only from the division, which holds
   area back but never grants it twice. The alternative is to accept such a building, and count it in
   their place until the division.

## Rules that must always hold
1. No square meter supports two buildings.
2. Dividing a plot never creates building rights, even when one part is already overbuilt.
3. An application draws only on its own plot and on valid transfers to it. For a part, that includes
   its share of the plot that it was cut from.
4. A transfer moves only unused area, only to a neighbor, and only within the supplied limits.
5. An application never loses area to one with a lower priority, and is never refused for lack of
   area while its plot has the area that it needs.
6. Every square meter that's granted has a source, and the sources add up to the grant.
7. Rules 1 and 2 hold whichever of the granted projects are carried out, each with its own
   demolitions.
8. Area that supports a standing building is granted only to the one application that replaces that
   building.
9. A demolition, or a kept replacement, never changes what an earlier transfer moved.
10. A kept replacement never costs its plot the old buildings and the new one added together. The
    exception is an old building that a division has put on another part.
11. Keeping grants as README.md says never leads to more being granted than a plot may carry, whichever
    projects are carried out.

## Other rules
- A plot's entitlement is its land times its zone's ratio, rounded down to 0.01 m².
- `overbuilt` is how far `built` exceeds the plot's entitlement, plus what it received and less what it
  gave. So a part that keeps to that shows 0, even if another part's excess leaves it without support.
- A refused application takes nothing, and doesn't hold up the ones behind it.
- Ids are compared exactly, so `a` and `A` are two plots.
- Filing an application reserves no area. Applications are served on the day of the settlement, after
  every transfer and demolition that's dated up to that day.
- A building with no date is older than every other record. One that's dated after the settlement
  still uses its area, so that only an application that replaces it can take that from an approved
  project.
- On one day, demolitions come first, then buildings, then divisions, then transfers. Entries of one
  kind go in the register's order.
- The supplied limits are the area that each transfer states, and what each zone may set: how much a
  plot may give, how much it may receive, and whether area may cross its border.
- A transfer for more than is allowed is cut down to what's allowed, and the settlement says why.
- Area that a plot received can't be passed on. But a part builds on received area first, and can
  then give away the land that this spared.
- A later building never undoes a transfer. Its plot is then overbuilt.
- Giving area away doesn't renew a plot's limit on receiving, nor the other way around.
- Area that crosses between zones counts one for one, whatever their ratios.
- A division shares out by land all that the plot holds, including what it received and less what it
  gave, and also what's left of its limits. The parts stay in its zone.
- An undivided plot uses its own land before area that it received. A part uses what was transferred
  to it before it draws on the remainder that it shares.
- A building that exceeds its part's share uses up the remainder, even if it's built after the
  division.
- When one part is overbuilt, the other parts share what is left of the old plot, and whoever comes
  first gets it: recorded transfers by date, and then applications by priority.
- While another part is overbuilt, a part may build on area that it received only as far as the
  undivided plot would have had any left. The rest is held back until the excess is made good, and
  goes to nobody, even where the overbuilt plot is itself a part.
- An application for a plot that has since been divided is refused. It has to name the part.
- A border that's given for a part also counts for the plot that it was cut from. One that's given
  for a plot doesn't count for its parts.
- Area that an overbuilt plot receives covers its excess first. What an overbuilt part had taken from
  the remainder then goes back to the other parts: what the old plot had received, newest first, and
  last its land.
- Area that goes back covers the other parts' buildings first. If it's too little for all, the parts
  that are fewer divisions from the original plot come first, and then the order of listing counts.

### Demolitions
- One that's dated after the settlement has no effect, except on replacements in turn. `built` leaves
  out what's gone.
- It first cancels any of its plot's floor area that has no support, and frees the rest. An undivided
  plot gets back its newest source first. A part first returns what its buildings took from the
  remainder, which goes back as above, and then gets back its own sources, newest first.
- It renews no limit on giving or receiving.

### Replacements
- Named buildings that are already gone are ignored, wherever they stood. An application that names
  no others is an ordinary one.
- What's available is what the plot would have left if the named buildings were demolished at the
  application's turn. All others count as standing, even those that an earlier grant replaces. An
  overbuilt plot has no right to its old size.
- One application's buildings are thought of as demolished together, so no order makes a difference.
- On a part, it takes from what the undivided plot would have left only what it's larger than the
  buildings that it replaces, as it would on a whole plot.
- It takes first the area that the demolition would free for it, and then unused area, each in the
  usual order. The freed area that it takes is booked to it instead of to the buildings, and the rest
  stays with them, since a consent may never be used.
- `granted` is the whole grant. `built`, `overbuilt`, `retained`, `remaining` and the contested
  remainders count the old buildings as standing.
- After the refusals for dates, and before the one for too little area, it's refused if a named
  building isn't on its plot, or else if an earlier grant or a kept one replaces one, or else if one
  is a kept building with an old building that stands. The report names the first such building in
  its list. JSON gives only the reason, and 0 as `available`.
- A building that names a part stands on the undivided plot until the division takes effect.

### Kept replacements
- A building with `replaces` counts in place of the named buildings from its date, even one after the
  settlement. It keeps the area that they use, and gets any more as a new building does.
- If it's smaller than its old buildings, the rest of their area stays booked for buildings until
  they're demolished. With a house of 400 and a cottage of 150 in its place, a plot that may carry 500
  shows 150 built and retains 100.
- Otherwise demolishing an old building frees nothing. If the new one is demolished first, the old
  ones that still stand count again, and the difference is freed.
- A building in the register may name a kept one whose old buildings still stand. Those don't count
  until the one in the middle is demolished. Then they count again, on top of the newest, which may
  leave the plot overbuilt.
- A named building that's gone by the new one's date is ignored, wherever it stood. But if that
  demolition is dated after the settlement, and on the same plot, the new one counts in its place.
- It's a mistake if a named building is unknown, is named twice, isn't older than the new one, stands
  on another plot, or would be replaced by two buildings at once. So the new one needs a date. Two
  buildings are on the same plot unless a division that's dated before the new one parted them.
- From the day of a later division, an old building on another part counts again there, as if it had
  never been named. Another building may replace it from that day. One that does counts in its place
  even in a settlement before the division, and the plot then keeps room for both new ones.
- Those mistakes go by the register's dates, whatever the day of the settlement. So two buildings may
  replace the same one in turn.
- If the first of the two only lapses after the settlement, `built` counts as if it had lapsed. The
  plot keeps room for either, and for any choice of such consents that don't replace the same
  building. The first holds back at most what it adds to its old buildings, less what later ones use
  of that. Until it lapses, applications can replace neither it nor any of its old buildings.
