# Unused Floor Area Claims

Settles building applications that compete for the same unused floor area. A consent office supplies
a register of zones, plots, divisions, buildings, transfers and applications. The library replays it
by date, works out what each plot retains, serves the applications by priority, and shows the source
of every square meter granted.

## Running it

    stet build
    tmp/main examples/orchard.json

In [that example](examples/orchard.json), an orchard was divided in three. The farmhouse needs more
than its part's share, so the other two parts count on the same 400 m²:

    Settlement as of 2027-01-08. All areas are floor areas in m².

    Plots
    plot    part of  entitlement  received   given    built  overbuilt  retained  granted  remaining
    meadow  -             600.00      0.00  125.00   250.00       0.00    225.00     0.00     225.00
    farm    orchard       500.00      0.00    0.00  1100.00     600.00      0.00     0.00       0.00
    east    orchard       500.00      0.00    0.00     0.00       0.00    400.00   150.00       0.00
    west    orchard       500.00    125.00    0.00     0.00       0.00    525.00   375.00       0.00

    Contested remainders
    400.00 left of orchard is shared by east (up to 400.00), west (up to 400.00)

    Transfers
    transfer  date        from    to    recorded   moved
    T1        2021-03-15  meadow  west    200.00  125.00  cut to the limit on receiving
    T2        2022-09-01  meadow  east    100.00    0.00  void: the plots don't adjoin

    Applications, in the order served
    flats on west: granted 375.00 of 375.00
      125.00 from the land of meadow, by transfer T1
      250.00 from the land of orchard
    villa on east: refused 400.00, as 150.00 is left
    studio on east: granted 150.00 of 180.00
      150.00 from the land of orchard

`--json` prints the settlement as JSON, which also says what became of each source of area. `-` reads
the register from standard input. The exit code is 0 for a settlement, whatever it refuses, 1 for a
mistake in the register, 2 for a wrong option or a file that can't be read, and 3 if output was lost.

## The register

It's one JSON object, in which `as_of`, `zones` and `plots` are required. An unknown field is a
mistake. Areas are in m² with at most two decimals, and dates are written as `2027-01-08`.

| Field | Each entry has | Meaning |
|-|-|-|
| `as_of` | | The day of the settlement. Later divisions, transfers and applications have no effect. |
| `zones` | `id`, `ratio`, and optionally `max_given_percent`, `max_received_percent`, `same_zone_only` | A plot's entitlement is its land times `ratio`. The percentages are of that entitlement, and cap all of a plot's transfers together. `same_zone_only` keeps area from crossing the zone's border. |
| `plots` | `id`, `zone`, `land` | The plots before any division. |
| `divisions` | `plot`, `date`, and `parts` with `id` and `land` | The parts' land has to add up to the plot's. A part can be divided again. |
| `adjoining` | two plot ids | A shared border. Name the parts of a divided plot. |
| `buildings` | `id`, `plot`, `floor_area`, and optionally `date` | `plot` is the part that it stands on after every division. |
| `transfers` | `id`, `date`, `from`, `to`, `floor_area` | Names the plots as they were on that date. |
| `applications` | `id`, `plot`, `filed`, `priority`, `floor_area`, and optionally `minimum` | The lowest `priority` is served first, then the earliest filed, then the first listed. It gets all or nothing, unless it states a `minimum`. |

So that no total overflows, an area may be at most 1,000,000,000 m², a ratio 1,000 and a percentage
100,000. Nothing is saved between runs: to keep a grant, add it to `buildings`, dated the day
after the settlement. [NOTES.md](NOTES.md) has the finer rules, and the questions that the spec left
open.

## As a library

`floor_area.settle` takes a [Register](src/register.stet) and returns a
[Settlement](src/settlement.stet), or fails with a [Problem](src/town.stet) if the entries don't fit
together. From a module in src/:

```stet
import json
import ./floor_area
import ./register { Register }

pub fn print_grants(register_json: Str) {
  settled = floor_area.settle(json.decode_strict<Register>(register_json))
  for decision in settled.decisions { Console.print("{decision.application} {decision.granted}") }
}
```

## What's proved, and what isn't

All floor area is kept in *sources*: one for each original plot's land, and one for each transfer.
Proved, for every call that returns:

- Each square meter of a source is either unused or booked for exactly one use.
- Dividing a plot changes no source and gives its parts none of their own.
- Neither a division nor a transfer changes the town's balance, which is its unused area less the
  floor area that stands without support. A building or a grant lowers it by exactly its area.
- A grant's sources add up to the grant, and each belongs to its plot or to a plot that it was cut
  from. A grant never takes a part beyond its share.
- Applications are sorted by priority and then by filing date. One is refused for lack of area only
  if its plot can't draw the least that it needs, and a refusal changes nothing.
- The area that's worked out for a transfer is within what's recorded, the giver's unused area and
  what's left of both limits, and is cut no further than the tightest of them.

Checked on every call: that an overbuilt part gives back no more than it had taken.

Only tested, on examples and on 2,000 random towns: replaying the register in date order, serving in
the sorted order, which transfers are void, which plots adjoin, finding the giver's unused area,
keeping count of the limits, each part's share, which plot's buildings get which area, and the figures
in the settlement. Reading the register and printing the report are tested on examples. A script runs
a city of 125,000 plots, and an estate that's divided 2,000 times, through the built program.
