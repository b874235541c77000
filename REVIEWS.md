# Reviews

Bugs 1 to 5 below have since been fixed. The same ticket settled the owner's cases 1, 2 and 5 to 8.
Cases 3, 4 and 9 to 11 stay as they are.

## 2027-01-09, of commit 929abe7

Tried, all through the built program:

- 40,000 random towns with divisions, demolitions and kept replacements, for panics and for contested
  remainders. In half of them, the grants were kept as README.md says, and settled again on the same
  day, on the next, and after the demolitions. That shows bugs 1 and 2. Nothing panicked.
- The transfers of 20,000 towns, against a separate model of what the buildings need on each day. None
  moved too much.
- Odd JSON (repeated keys, cut short, twice over, exponents, other encodings), a link, a folder, and
  the program's own output as input. Each was read correctly or refused.
- Estates of 20,000 parts. The slowest took 6 s, all overbuilt and with a demolition on each. A chain
  of 20,000 ever smaller replacements took 19 s, which no real register has.

### Bugs

All three come from keeping a replacement grant just as README.md says. Each register has
`"zones": [{"id": "Z", "ratio": 1}]` and `"plots": [{"id": "P", "zone": "Z", "land": 500}]`.

**1. Keeping a grant that replaces a kept building frees area that the building still needs.**

    "as_of": "2027-01-08",
    "buildings": [
      {"id": "shed", "plot": "P", "floor_area": 20},
      {"id": "flats", "plot": "P", "floor_area": 500, "date": "2022-01-01", "replaces": ["shed"]}],
    "applications": [
      {"id": "cottage", "plot": "P", "filed": "2026-01-01", "priority": 1, "floor_area": 100, "replaces": ["flats"]},
      {"id": "hall", "plot": "P", "filed": "2026-01-01", "priority": 2, "floor_area": 380}]

The cottage is granted, and the hall is rightly refused. Now keep the cottage: take out its
application, add it as a building dated 2027-01-09 that replaces `flats`, and, since the shed stands,
give `flats` the `demolished` date 2027-01-09. Settle as of 2027-01-09.

- Right: the hall is still refused. Nothing was really demolished, and the cottage's consent may never
  be used, so the flats' area goes to nobody else (rules 1, 7 and 8 in NOTES.md).
- Seen: P retains 380, and `hall on P: granted 380.00 of 380.00`, with no warning. The flats and the
  hall come to 880 on a plot that may carry 500.

**2. Settling again on the same day grants a kept grant's area a second time.**

    "as_of": "2027-01-08",
    "buildings": [
      {"id": "house", "plot": "P", "floor_area": 300},
      {"id": "flats", "plot": "P", "floor_area": 400, "date": "2022-01-01", "replaces": ["house"]}],
    "applications": [
      {"id": "tower", "plot": "P", "filed": "2026-01-01", "priority": 1, "floor_area": 200, "replaces": ["flats"]}]

The tower is granted 200, and `remaining` is 0. Keep it in the same way as the cottage above, leave
`as_of` alone, and settle an application `garage` for 100.

- Right: the garage is refused, as it is a day later. The last 100 went to the tower, and a building
  that's dated after the settlement still uses its area (rule 1).
- Seen: P retains 100, and `garage on P: granted 100.00 of 100.00`. With the garage kept too, the
  settlement of 2027-01-09 shows 600 built and 100 overbuilt.

**3. A grant that replaces a building dated after the settlement can't be kept as README.md says.**

    "as_of": "2027-01-08",
    "buildings": [{"id": "hall", "plot": "P", "floor_area": 400, "date": "2028-01-01"}],
    "applications": [
      {"id": "flats", "plot": "P", "filed": "2026-01-01", "priority": 1, "floor_area": 450, "replaces": ["hall"]}]

The flats are granted, as NOTES.md allows. Keep them, dated 2027-01-09 and replacing `hall`.

- Right: a settlement with 450 built, since the program made this grant and the instructions were
  followed.
- Seen: exit code 1, `building flats replaces building hall, which isn't older`. The same happens to
  a grant that replaces one that was kept earlier on the same day.

### For the owner to decide

Each of these follows NOTES.md or README.md, but could hurt someone. All were run.

1. **Two kept replacements in turn are added together,** against rule 10 and the ticket's first "must
   hold". A plot may carry 1,000 and has a house of 400. A cottage of 150 replaces it and lapses on
   2027-01-09, and a villa of 450 replaces it from that day. As of 2027-01-08 the plot pays for the
   house and the villa, and 500 is refused, "as 150.00 is left". A day later it retains 550.
2. **A kept replacement can't be revised** (open question 2). A plot may carry 500, and flats of 500
   are kept in place of a house of 400. An application for 450 is refused if it names the flats ("100.00
   is left"), and also if it names both. If 450 is entered in place of the flats anyway and they then
   lapse, the plot shows 850 built.
3. **A smaller replacement holds area back with no word of why** (open question 1, which departs from
   the ticket). A plot may carry 500 and shows 150 built, but 300 is refused, "as 100.00 is left".
4. **A part can be refused a replacement of the same size, though it isn't overbuilt.** An estate has
   three parts of 500. Part a has an undated house of 400, and b builds 1,500. Then a receives 100 and
   c 600. Replacing the house with 400 is refused, "as 100.00 is left", since its area would go to b.
   Yet a retains 100 beside the house, and flats of 500 that are entered as kept leave it not overbuilt.
5. **A part that keeps to its share can be shown as overbuilt.** Of two parts of 500, east has 700 and
   west then builds 500. Each shows 200 overbuilt, though the estate is over by 200 in all.
6. **A transfer that's entered late takes area from a kept grant.** Flats of 500 are granted on
   2027-01-08 and kept, dated a day later. A transfer of 200 that's dated 2027-01-08 and entered
   afterwards moves in full, and the neighbor is granted it. The flats' plot is then overbuilt.
7. **A kept grant is granted again if its application stays in the register,** even under the same id,
   and can crowd out the next in line. README.md doesn't say to take the application out.

## 2027-01-09, a second review, of commit c53d6a1

The code is the same, so bugs 1 to 3 are still open. This review looked elsewhere. Tried:

- 20,000 random towns, each against a changed copy of itself: without its future demolitions or
  divisions, settled years later, never divided, with one more demolition, and with its grants kept.
  In those with nothing dated after the settlement, every choice of the grants was carried out, except
  for grants that replace a kept building. No plot became more overbuilt by keeping or carrying out a
  grant, and no earlier transfer changed.
- On the same towns, some of what README.md calls only tested: what a replacement is offered, the
  contested remainders, each source's bookings, and `overbuilt`. The last shows bug 4.
- The library from another project, on 5,000 towns, with the register and the settlement passed
  through JSON. It agreed with the command every time, and README.md's example compiles.
- Divisions that are dated after a grant, which shows bug 5. Ids in other scripts, odd dates, nulls and
  an empty town were each read correctly or refused.
- 20,000 transfers to one plot took 1 s. An estate that's cut up one lot at a time, with every lot
  overbuilt and then rebuilt, took 0.4 s for 500 lots, 4 s for 1,000 and 34 s for 2,000. The same 2,000
  from one division took 0.1 s. A real register is unlikely to be that deep.

### Bugs

Each register has `"zones": [{"id": "Z", "ratio": 1}]` and
`"plots": [{"id": "P", "zone": "Z", "land": 1000}]`.

**4. A replaced building still counts in another part's `overbuilt`.**

    "as_of": "2027-06-01",
    "divisions": [{"plot": "P", "date": "2015-01-01", "parts": [{"id": "east", "land": 500}, {"id": "west", "land": 500}]}],
    "buildings": [
      {"id": "mill", "plot": "east", "floor_area": 900},
      {"id": "villa", "plot": "west", "floor_area": 400, "date": "2020-01-01"},
      {"id": "cottage", "plot": "east", "floor_area": 300, "date": "2027-01-09", "replaces": ["mill"]}]

The cottage is a grant that the program made on 2027-01-08, kept as README.md says.

- Right: neither part is overbuilt. East has 300 of its 500, west 400 of its 500, and the estate 700 of
  1,000. The ticket, README.md and open question 1 in NOTES.md all have `overbuilt` count the new
  building and not the old one. The same buildings on an undivided P do show 0.
- Seen: east shows 300 built and 0 overbuilt, but west shows 400 built and **300 overbuilt**. So the
  only owner who's shown at fault is the one who always kept to their share, for a mill that the report
  no longer mentions. Unlike case 5 above, no part is shown beyond its share.

**5. A grant on a plot that's about to be divided can't always be kept.**

    "as_of": "2027-01-08",
    "divisions": [{"plot": "P", "date": "2027-06-01", "parts": [{"id": "east", "land": 500}, {"id": "west", "land": 500}]}],
    "buildings": [
      {"id": "house", "plot": "east", "floor_area": 400},
      {"id": "barn", "plot": "west", "floor_area": 400}],
    "applications": [
      {"id": "flats", "plot": "P", "filed": "2026-01-01", "priority": 1, "floor_area": 500, "replaces": ["house", "barn"]}]

The flats are granted 500, "replacing house, barn". Keep them as README.md says: take out the
application, and add them as a building dated 2027-01-09 with the same `replaces`.

- Right: a settlement with 500 built, since the program made this grant and the instructions were
  followed. NOTES.md says that two parts are never the same plot for a kept building, but also that
  both old buildings stand on P until the division. The grant goes by one rule and keeping it by the
  other.
- Seen: exit code 1, whichever plot the flats name. On `east`, `building flats replaces building barn,
  which stands on another plot`. On `west`, the same of the house. On `P`, `building flats has to name
  the part of plot P that it stands on`. If the barn is left out of `replaces` to get past that, P shows
  900 built, and a second application is granted in place of the same barn.

### For the owner to decide

Each of these follows NOTES.md or a ticket, but could hurt someone. All were run.

8. **A later division can make a sound register unusable.** Flats are kept in 2022 in place of a barn.
   In 2025 the plot is divided, with the flats on east and the barn on west. The whole register is then
   refused, "stands on another plot", even once the barn is demolished in 2026. The barn can't name the
   undivided plot either, so the office has to enter something untrue or drop it from `replaces`.
9. **Two consents can name the same square meters as their source.** A plot has 500 of its own, all used
   by an undated house, and receives 200 by T1. An annex is granted those 200, and is kept. Flats of 500
   in place of the house are then granted "200.00 from the land of Q, by transfer T1, freed by
   demolition", though the house never used T1. The totals are right, but a kept grant doesn't keep its
   sources, and README.md doesn't say so.
10. **A replacement of the same size can cost the next application its turn.** An estate has three parts
    of 500. Part a has an undated house of 200, b builds 1,500, and then a and c receive 300 each. The
    applications are, in order: 200 in place of the house, 300 on a, and 300 on c. The second is refused,
    "as 100.00 is left", and the third is granted. If the first is kept before the others are settled,
    the second is granted, and c has 100 left.
11. **One part can give away all the land of an estate that received area.** A plot of 1,000 receives
    1,000, and is then halved. East, with 500 of land, may transfer 1,000 to a neighbor. West retains
    1,000, but its transfer of 100 is cut to 0, "to the giver's unused area". In effect east has passed on
    its share of the received area, and used up west's right to sell.
