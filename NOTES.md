# Notes

## Open questions about the spec
The spec is a short brief, so these were decided here. Each is the owner's to overrule.

1. **When one part of a divided plot is overbuilt, who bears the loss?** The other parts share what
   is left of the old plot, and whoever comes first gets it: recorded transfers by date, and then
   applications by priority. The other reading would cut each part's share pro rata.
2. **May area that a plot received be passed on?** No. It would end up on a plot that doesn't adjoin
   the land that it came from. But a part builds on received area first, so it can then give away
   the land that this spared, where a whole plot would have built on its land and had none to give.
   The alternative is to count a part's buildings against its share first when it gives.
3. **Is a transfer for more than is allowed void, or cut down?** It's cut down to what's allowed, and
   the settlement says why.
4. **Does filing an application reserve area?** No. Applications are served on the day of the
   settlement, after every transfer that's dated up to that day.
5. **What are "the supplied limits"?** The area that each transfer states, and what each zone may
   set: how much a plot may give, how much it may receive, and whether area may cross its border.
6. **May a part build on area that it bought while another part is overbuilt?** Only on what the
   undivided plot would have had left, since dividing must create no rights. So a buyer can lose
   area to a neighbor's excess. The rest is held back until the excess is made good, and nobody else
   gets it, even where the overbuilt plot is itself a part and took from the other parts' remainder.
   The alternatives are to let the buyer keep it all, or to give those other parts their area back.

## Rules that must always hold
1. No square meter supports two buildings.
2. Dividing a plot never creates building rights, even when one part is already overbuilt.
3. An application draws only on its own plot and on valid transfers to it. For a part, that includes
   its share of the plot that it was cut from.
4. A transfer moves only unused area, only to a neighbor, and only within the supplied limits.
5. An application never loses area to one with a lower priority, and is never refused while its plot
   has the area that it needs.
6. Every square meter that's granted has a source, and the sources add up to the grant.

## Other rules
- A plot's entitlement is its land times its zone's ratio, rounded down to 0.01 m².
- A refused application takes nothing, and doesn't hold up the ones behind it.
- Ids are compared exactly, so `a` and `A` are two plots.
- A building with no date is older than every other record. One that's dated after the settlement
  still uses its area, so that no application can take it from an approved project.
- On one day, buildings come first, then divisions, then transfers. Entries of one kind go in the
  register's order.
- A later building never undoes a transfer. Its plot is then overbuilt.
- Giving area away doesn't renew a plot's limit on receiving, nor the other way around.
- Area that crosses between zones counts one for one, whatever their ratios.
- A division shares out by land all that the plot holds, including what it received and less what it
  gave, and also what's left of its limits. The parts stay in its zone.
- An undivided plot uses its own land before area that it received. A part uses what was transferred
  to it before it draws on the remainder that it shares.
- A building that exceeds its part's share uses up the remainder, even if it's built after the
  division.
- An application for a plot that has since been divided is refused. It has to name the part.
- A border that's given for a part also counts for the plot that it was cut from. One that's given
  for a plot doesn't count for its parts.
- Area that an overbuilt plot receives covers its excess first. What an overbuilt part had taken from
  the remainder then goes back to the other parts: what the old plot had received, newest first, and
  last its land.
- Area that goes back covers the other parts' buildings first. If it's too little for all, the parts
  that are fewer divisions from the original plot come first, and then the order of listing counts.
