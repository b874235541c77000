# Unused Floor Area Claims

This program helps a consent office to decide between building applications that count on the same
unused floor area. Each plot in a town may carry only so much floor area, and an owner may transfer
what is unused to a neighbor. Once plots have been divided, several projects can be relying on the same
remainder.

The office supplies a *register* of its zones, plots, divisions, buildings, transfers and applications.
The program goes through it by date, works out what each plot retains, and serves the applications by
priority. Its answer is a *settlement*, which shows the source of every square meter granted. It's
written in Stet, as a library with a small command.

## Running it

Build the command in this folder, and give it a register:

```sh
stet build
tmp/main examples/orchard.json
```

In [that register](examples/orchard.json), an orchard was divided into three parts. The farmhouse needs
more than its part's share, so the other two parts count on the same 400 m². The command prints this:

```text
Settlement as of 2027-01-08. All areas are floor areas in m².

Plots
plot    part of  entitlement  received   given    built  overbuilt  retained  granted  remaining
meadow  -             600.00      0.00  125.00   250.00       0.00    225.00     0.00     225.00
farm    orchard       500.00      0.00    0.00  1100.00     600.00      0.00     0.00       0.00
east    orchard       500.00      0.00    0.00     0.00       0.00    400.00   150.00       0.00
west    orchard       500.00    125.00    0.00     0.00       0.00    525.00   375.00       0.00

Contested remainders
400.00 left of orchard is shared by east (up to 400.00), west (up to 400.00)

Transfers
transfer  date        from    to    recorded   moved
T1        2021-03-15  meadow  west    200.00  125.00  cut to the limit on receiving
T2        2022-09-01  meadow  east    100.00    0.00  void: the plots don't adjoin

Applications, in the order served
flats on west: granted 375.00 of 375.00
  125.00 from the land of meadow, by transfer T1
  250.00 from the land of orchard
villa on east: refused 400.00, as 150.00 is left
studio on east: granted 150.00 of 180.00
  150.00 from the land of orchard
```

A plot's `entitlement` is what its zone allows on its land, or for a part, its share of the plot that it
was cut from. Its *holding* is that, plus what it `received` and less what it has `given`. `built` is the
floor area of its buildings, and `overbuilt` is how far that exceeds its holding. `retained` is the most
that it could be granted without a demolition before any application was served, and `remaining` is the
same afterwards.

With `--json`, the command prints the settlement as JSON, which also says what became of each source of
area. With `-` in place of a file, it reads the register from standard input. The exit code is 0 for a
settlement, whatever it refuses, 1 for a mistake in the register, 2 for a wrong option or a file that
can't be read, and 3 if output was lost.

## The register

The register is one JSON object, in which `as_of`, `zones` and `plots` are required. An unknown field is a
mistake. Areas are in m² with at most two decimals, and dates are written as `2027-01-08`.

| Field | Each entry has | Meaning |
|-|-|-|
| `as_of` | | The day of the settlement. Later demolitions, divisions, transfers and applications have no effect, except between two consents for the same old building. |
| `zones` | `id`, `ratio`, and optionally `max_given_percent`, `max_received_percent`, `same_zone_only` | A plot's entitlement is its land times `ratio`. The percentages are of that entitlement, and cap all of a plot's transfers together. `same_zone_only` keeps area from crossing the zone's border. |
| `plots` | `id`, `zone`, `land` | The plots before any division. |
| `divisions` | `plot`, `date`, and `parts` with `id` and `land` | The parts' land has to add up to the plot's. A part can be divided again. |
| `adjoining` | two plot ids | A shared border. Name the parts of a divided plot. |
| `buildings` | `id`, `plot`, `floor_area`, and optionally `date`, `demolished`, `replaces` | `plot` is the part that it stands on after every division. A building that's demolished on or before the day of a division may name the undivided plot. `demolished` has to be later than any `date`. `replaces` lists the ids of the older buildings on its plot that it counts in place of, each once. |
| `transfers` | `id`, `date`, `from`, `to`, `floor_area` | Names the plots as they were on that date. |
| `applications` | `id`, `plot`, `filed`, `priority`, `floor_area`, and optionally `minimum`, `replaces` | The lowest `priority` is served first, then the earliest filed, then the first listed. It gets all or nothing, unless it states a `minimum`. `replaces` lists the ids of the buildings that would be demolished for it, each once. |

So that no total overflows, an area may be at most 1,000,000,000 m², a ratio 1,000 and a percentage
100,000. Nothing is saved between runs: to keep a grant, take its application out, and add it to
`buildings`, dated the day after the settlement. [NOTES.md](NOTES.md) has the finer rules.

## Demolitions and replacements

When a building is demolished, leave it in the register and give it a `demolished` date. Its area is
free from that day on, and earlier transfers stay as they were.

An application with `replaces` may have what its plot would have left without those buildings. It
takes the area that they would free first. In [this register](examples/flats.json), flats are to replace
a house:

```json
{
  "as_of": "2027-01-08",
  "zones": [{"id": "W2", "ratio": 0.5}],
  "plots": [{"id": "P", "zone": "W2", "land": 1000}],
  "buildings": [{"id": "house", "plot": "P", "floor_area": 400}],
  "applications": [
    {"id": "flats", "plot": "P", "filed": "2026-03-02", "priority": 1, "floor_area": 450, "replaces": ["house"]},
    {"id": "garage", "plot": "P", "filed": "2026-05-11", "priority": 2, "floor_area": 60}
  ]
}
```

`tmp/main examples/flats.json` prints this:

```text
Settlement as of 2027-01-08. All areas are floor areas in m².

Plots
plot  part of  entitlement  received  given   built  overbuilt  retained  granted  remaining
P     -             500.00      0.00   0.00  400.00       0.00    100.00   450.00      50.00

Applications, in the order served
flats on P: granted 450.00 of 450.00, replacing house
  400.00 from the land of P, freed by demolition
  50.00 from the land of P
garage on P: refused 60.00, as 50.00 is left
```

A consent may never be used, so the freed area that it doesn't take stays with the old buildings, and
goes to nobody else. The plots' figures and the contested remainders still count those buildings.

A replacement is refused if one of its buildings stands on another plot (`building_elsewhere`), if an
earlier grant or a kept one replaces it (`already_replaced`), or if it's a kept building and one of its
own old buildings still stands (`old_buildings_stand`). In JSON and in the library, the grant has
`replaces`, and each freed source has `freed`. In the library, `refused_for` names the building that a
refusal is about.

### Keeping a replacement grant

Take the application out, and add the new building with the grant's `replaces`. Date it the day after
the settlement, or the day after the newest building that it replaces, whichever is later. For the flats
above, that gives this building:

```json
{"id": "flats", "plot": "P", "floor_area": 450, "date": "2027-01-09", "replaces": ["house"]}
```

It then counts in place of the old buildings. It keeps the area that they use, and gets any more as a
new building does. Leave the old ones in the register, and date each demolition when it happens. If
the consent lapses, give the new building a `demolished` date: the old ones that still stand count
again from that day, and the difference is freed.

- **A transfer that's dated earlier than the new building can still take its area,** even if it's
  entered afterwards, and leave the plot overbuilt.
- **If the new building is the smaller,** `built` and `overbuilt` count just the new one, but the
  difference isn't free until the old ones are demolished, since they still stand on it. Otherwise
  demolishing them frees nothing.
- **If the plot is divided on or after the new building's date,** it counts in place of all its old
  buildings until the division takes effect. From then on, an old building on another part counts again
  there, as if it had never been named, so the plot pays for both.
- **If the plot is divided before the new building's date,** leave the old buildings on other parts
  out of `replaces`. They count on top of it until they're demolished, even before the division. That
  holds area back, but never grants it twice.
- **If one consent follows another for the same old building,** and the first only lapses after the
  settlement, `built` counts as if it had lapsed. The plot keeps room for either.
- **To revise a consent while any of its old buildings stands,** let it lapse on the day of the
  settlement, and apply to replace those old buildings. If it's dated that day or later, it can't lapse
  yet, so take it out of the register instead.

It's a mistake in the register if a named building is unknown, is named twice, isn't older than the
new one, stands on another plot, or would be replaced by two buildings at once. Two buildings are on the
same plot unless a division that's dated before the new one separated them.

## Known limits

- **A kept grant doesn't keep its sources.** The register doesn't record them, so a later consent may
  name the same ones. The totals are still right.
- **One part can give away all the land of an estate that received area,** and leave the other parts
  none to sell. If a plot of 1,000 m² receives 1,000 and is then halved, one half may transfer 1,000.
  The other can still build on its own 1,000, but can't transfer any.
- **On an overbuilt estate whose parts receive area, a replacement of the same size can be refused,**
  since the area that its old building would free goes to the overbuilt part first. If it's granted, it
  can cost the next application its turn.
- **Very deep registers can be slow,** such as one with thousands of divisions inside each other, or
  thousands of replacements in one chain.

## As a library

`floor_area.settle` takes a [Register](src/register.stet) and returns a
[Settlement](src/settlement.stet), or fails with a [Problem](src/town.stet) if the entries don't fit
together. Add it to your project with `stet add DIR office/floor_area`, where DIR is this folder.
[floor_area.stet](floor_area.stet) lists all that you can then import:

```stet
import json
import office/floor_area { Register }

pub fn print_grants(register_json: Str) {
  settled = floor_area.settle(json.decode_strict<Register>(register_json))
  for decision in settled.decisions { Console.print("{decision.application} {decision.granted}") }
}
```

## What's proved, and what's only tested

What's *proved* holds for every settlement that the program gives, whatever the register. What's *only
tested* has been tried on many registers, but not on all.

It's proved that grants never add more floor area to a plot than its buildings leave room for, whichever
of the projects are carried out, and that dividing a plot never makes more room. Every grant shows
sources that add up to it, and each is its own plot's land or a valid transfer. A transfer moves area
only between neighbors, and within the zones' limits. Applications are served by priority, and no two
grants replace the same building.

It's only tested that a part of a divided plot retains all that it should, that a replacement is offered
exactly what its demolitions would leave, and how much room is kept where two consents follow each other.
The same goes for keeping grants from one settlement to the next, for reading the register, and for
printing the settlement. The rest of this page says all that in full.

### Proved of every settlement

These are claims on [`settle`](src/floor_area.stet) and [`Town.of`](src/town.stet), in the terms of
[rules.stet](src/rules.stet) and [kept_terms.stet](src/kept_terms.stet). An *original* plot is one that
the register lists under `plots`, and a *source* is such a plot's land, or the area that one transfer
moved.

- **No square meter is used twice.** Grants add no more to a plot than its buildings leave of its
  holding. On an overbuilt plot, no grant is larger than what it replaces. The grants from a plot's
  land, or from a transfer, never come to more than its full size.
- **Dividing creates no rights, whichever projects are carried out.** Any choice of the grants on a
  plot and its parts, each with its own demolitions, would also fit if the plot were still whole, with
  the same buildings and transfers. That goes for a part that's divided again, too.
- **No grant replaces a building that's already being replaced,** by another grant or by a kept one. It
  replaces just the named buildings that aren't gone. They stand on its plot, and no old buildings of
  theirs do. It's shown with no more freed area than their floor area, so with none if it replaces
  nothing.
- **A kept replacement is counted once.** While it stands, it counts in place of the buildings that it
  names on its plot, until a division separates them. Together they use up its floor area or theirs,
  whichever is larger. It's checked on every call that going through the register by date ends on that
  figure. Where several standing buildings name the same one, just one counts in its place, and which
  is only tested. So is the room that's kept where consents follow each other. The proof only shows
  that no others are treated that way.
- **A grant shows its sources.** They add up to it, and each is the land that its plot lies on, or a
  transfer that moved area to that plot or to one that it was cut from.
- **Only valid transfers move area.** Each is judged once, by date, and moves no more than is
  recorded. It moves nothing unless it's in effect, both plots exist on its date, the register gives
  a border between them or their parts, and their zones let area cross.
- **The limits hold.** An original plot and all its parts together give and receive no more than its
  zone allows.
- **Applications are served by priority,** then by filing date, then as listed. Each may have all that
  its plot retained, less at most the earlier grants within the same original plot. If it's filed in
  time and its plot exists, it's refused only for a building that's elsewhere, is already being
  replaced or has old buildings standing, or when it needs more than is available. Otherwise it gets
  what it asks for, or all that's available if that's less. No area that it was denied is left on its
  plot in the end.
- **The figures agree.** Each plot that exists is stated, with `built`, `given`, `received` and
  `granted` as the register, the transfers and the decisions give them. `built` leaves out what's
  gone, replaced by a kept building or taken as lapsed, and `overbuilt` is how far it exceeds the
  plot's holding. An undivided original plot retains exactly what its buildings leave. Each source
  that's stated is a plot's land or a transfer's area, and its uses and its unused area add up to it.

### Proved of the steps that lead there

- A building takes the area that it needs from what is unused on its plot, and on any plot that this
  was cut from, as far as that goes. The rest of it is *without support*. While any is, none of those
  plots has any unused area. Every public method of [the ledger](src/ledger.stet), which keeps these
  accounts, has to keep that true, including those that are added later.
- A demolition first cancels its plot's floor area that's without support. Neither it nor a new
  building changes a transfer that's already been judged, a plot's holding or a limit.
- A building uses up its floor area, and its demolition gives that back. Where kept replacements are
  involved, the amount on each day is only tested.
- A transfer takes its area from the giver's land and brings it to the receiver, and changes no other
  plot's holding. It moves no more than is unused of that land, as far as the giver's share allows.
  One that's cut for that reason moves just that much, and one that's cut to a limit uses up the limit.
- A division shares out the plot's holding, and what's left of each limit, in proportion to land, to
  within 0.01 m². The shares add up. It changes no source, and gives the parts none of their own.
- A grant that replaces nothing never takes a part beyond its share.
- All of a grant that isn't shown as freed was unused, and freed area never becomes unused.
- A plot may be granted all that it can draw from its sources and its share, but no more than it, or
  any plot that it was cut from, would have left if that plot were whole. A replacement may
  have at least that, and at most the old buildings' floor area more.
- Of one plot's sources, the oldest unused area is used first and the newest is given back first.
- The timeline that the program follows has each demolition that's in effect, and each building,
  division and transfer, once. It goes by date, and on one day in that order.

### Where the proofs stop

The proofs cover the calls that return a settlement. That a sound register is accepted, and that nothing
panics, is only tested. The proofs begin at a `Register` and end at a `Settlement`, so they say
nothing of reading JSON or of the report.

Each proof is about one settlement. That a grant can be kept as described above, and that further
grants then fit, whichever are carried out, is only tested.

Some things aren't proved, but are checked on every call. The program panics, which means that it stops
with no settlement, unless all of these hold:

- The town and the ledger give a part the same number.
- A transfer's receiver isn't divided yet.
- A demolition is on an undivided plot, and frees no more than stands there.
- A part gives back, and a replacement is handed, no more area than buildings were using.
- Buildings that share area stand on one plot when one of them is demolished.
- A plot's buildings need at least what's `built`.
- No area goes below zero or overflows.

These are only tested:

- That every border in the register is found. The proof only says that none is made up.
- That a *part* retains all that it should. The proofs only show that it doesn't retain too much,
  and that its applications get what it does retain.
- How much an overbuilt part gives back when it receives area.
- Which sources a demolition frees, and that a part frees only what its own buildings took.
- That a replacement may have exactly what the demolitions would leave, which sources it takes and
  how much is shown as freed, and that every new building finds support when the projects are carried
  out.
- What a kept replacement shares with its old buildings on the days before the settlement, and so what
  a transfer can move meanwhile. That a register is refused for each mistake in `replaces`.
- That the first of two consents in turn is taken as lapsed, and that its plot keeps room for either,
  but for no more than the first adds.
- That demolitions, buildings and divisions take effect at their place in the timeline, and so that a
  demolition changes no earlier transfer. The same goes for the order of one day's entries of one
  kind.
- Which part's buildings go without support when there's too little for all.
- That each part's transfers are counted against its own share of a limit.
- Which reason is named for a void transfer, or for an application that a date rules out, and which
  building a refusal names.
- The contested remainders, which plot `part_of` names, that every source is stated, and what
  each of its `uses` is said to be for.

### The tests

`stet prove --thorough` proves the claims, and `stet test --thorough --scripts` runs the tests. Most tests
are single examples. [floor_area.tests](src/floor_area.tests) also checks the rules in NOTES.md against
[a slow model](src/model.tests) on 4,000 random towns, with and without demolitions, replacements and
kept ones. [instructions.tests](src/instructions.tests) keeps their grants as this page says.

Scripts run large registers through the built program. They have a city of 125,000 plots, one of 100,000
with a replacement on every plot, one of 50,000 with a kept one on every plot, 50,000 consents in turn, a
division that separates 50,000 buildings from their replacement, an estate that's divided 2,000 times,
and the largest values. One more script writes to a full disk, and another uses the library from a second
project.
