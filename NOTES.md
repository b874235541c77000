# Notes

## Rules that must always hold
1. No square meter supports two buildings, whichever of the granted projects are carried out, each
   with its own demolitions. Nor does keeping grants as README.md says ever lead to more being granted
   than a plot may carry.
2. Dividing a plot never creates building rights, even when one part is already overbuilt, and
   whichever projects are carried out.
3. An application draws only on its own plot and on valid transfers to it. For a part, that includes
   its share of the plot that it was cut from.
4. A transfer moves only unused area, only to a neighbor, and only within the supplied limits, which
   are the area that it states and what the zones set.
5. An application never loses area to one with a lower priority, and is never refused for lack of
   area while its plot has the area that it needs.
6. Every square meter that's granted has a source, and the sources add up to the grant.
7. Area that supports a standing building is granted only to the one application that replaces that
   building.
8. A demolition, or a kept replacement, never changes what an earlier transfer moved.
9. A kept replacement never costs its plot the old buildings and the new one added together. The
   exception is an old building that a division has put on another part.

## Other rules
These are the ones that neither SPEC.md nor README.md gives.

- An entitlement is rounded down to 0.01 m².
- Ids are compared exactly, so `a` and `A` are two plots.
- A building with no date is older than every other record. One that's dated after the settlement
  still uses its area, so that only an application that replaces it can take that from an approved
  project.
- On one day, demolitions come first, then buildings, then divisions, then transfers. Entries of one
  kind go in the register's order.
- Filing an application reserves no area. Applications are served on the day of the settlement, after
  every transfer and demolition that's dated up to that day.
- A refused application takes nothing, and doesn't hold up the ones behind it.

### Transfers
- A transfer for more than is allowed is cut down to what's allowed, and the settlement says why.
- Area that a plot received can't be passed on. An undivided plot uses its own land before that area.
  A part uses what was transferred to it before the remainder that it shares, and can then give away
  the land that this spared.
- A later building never undoes a transfer. Its plot is then overbuilt.
- A plot's limits on giving and receiving are never renewed, whether by a transfer the other way or by
  a demolition.
- Area that crosses between zones counts one for one, whatever their ratios.

### Divisions
- A division shares out by land all that the plot holds, including what it received and less what it
  gave, and also what's left of its limits. The parts stay in its zone.
- A building that names a part stands on the undivided plot until the division takes effect.
- An application for a plot that has since been divided is refused. It has to name the part.
- A border that's given for a part also counts for the plot that it was cut from. One that's given
  for a plot doesn't count for its parts.
- A building that exceeds its part's share uses up the remainder, even if it's built after the
  division. The other parts share what is left of the old plot, and whoever comes first gets it:
  recorded transfers by date, and then applications by priority. A part that keeps to its own holding
  isn't shown as `overbuilt`, even if that excess leaves it without support.
- While another part is overbuilt, a part may build on area that it received only as far as the
  undivided plot would have had any left. The rest is held back until the excess is made good, and
  goes to nobody, even where the overbuilt plot is itself a part.

### Area that comes back
- Area that an overbuilt plot receives covers its excess first. A demolition likewise first cancels
  any of its plot's floor area that has no support, and frees the rest.
- After a demolition, an undivided plot gets back its newest source first. A part first returns what
  its buildings took from the remainder, and then gets back its own sources, newest first.
- What a part returns after a demolition, or had taken beyond its share before it received area, goes
  back to the other parts: what the old plot had received, newest first, and last its land.
- That covers the other parts' buildings first. If it's too little for all, the parts that are fewer
  divisions from the original plot come first, and then the order of listing counts.

### Replacements
- A named building is ignored, wherever it stood, if it's gone by the settlement, or by the date of a
  kept building that names it. But a kept one does count in its place if that demolition is dated
  after the settlement, and on the same plot.
- What's available is worked out at the application's turn, as if its named buildings were demolished
  together. All others count as standing, even those that an earlier grant replaces. An overbuilt plot
  has no right to its old size.
- On a part, it takes from what the undivided plot would have left only what it's larger than the
  buildings that it replaces, as it would on a whole plot.
- It takes freed area, and then unused area, each in the usual order. The freed area that it takes is
  booked to it instead of to the buildings. `granted` is the whole grant, with that area.
- After the refusals for dates, and before the one for too little area, come `building_elsewhere`,
  `already_replaced` and `old_buildings_stand`, in that order. The report names the first such building
  in the application's list. JSON gives only the reason, and 0 as `available`.

### Kept replacements
- The new building needs a date. It counts in place of the old ones from then on, and also in a
  settlement that's earlier than that date.
- A building in the register may name a kept one whose old buildings still stand. Those don't count
  until the one in the middle is demolished. Then they count again, on top of the newest, which may
  leave the plot overbuilt.
- Another building may replace an old one from the day on which a division separates that from its new
  one. It then counts in its place even in a settlement before the division, and the plot keeps room
  for both new ones.
- The mistakes in `replaces` go by the register's dates, whatever the day of the settlement. So two
  buildings may replace the same one in turn.
- If the first of the two only lapses after the settlement, the plot keeps room for any choice of such
  consents that don't replace the same building. The first holds back at most what it adds to its old
  buildings, less what later ones use of that. Until it lapses, applications can replace neither it nor
  any of its old buildings.
