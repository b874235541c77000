# Reviews

## 2027-01-09, of commit 929abe7

Tried, all through the built program:

- 40,000 random towns with divisions, demolitions and kept replacements, for panics and for contested
  remainders. In half of them, the grants were kept as README.md says, and settled again on the same
  day, on the next, and after the demolitions. That shows bugs 1 and 2. Nothing panicked.
- The transfers of 20,000 towns, against a separate model of what the buildings need on each day. None
  moved too much.
- Odd JSON (repeated keys, cut short, twice over, exponents, other encodings), a link, a folder, and
  the program's own output as input. Each was read correctly or refused.
- Estates of 20,000 parts. The slowest took 6 s, all overbuilt and with a demolition on each. A chain
  of 20,000 ever smaller replacements took 19 s, which no real register has.

### Bugs

All three come from keeping a replacement grant just as README.md says. Each register has
`"zones": [{"id": "Z", "ratio": 1}]` and `"plots": [{"id": "P", "zone": "Z", "land": 500}]`.

**1. Keeping a grant that replaces a kept building frees area that the building still needs.**

    "as_of": "2027-01-08",
    "buildings": [
      {"id": "shed", "plot": "P", "floor_area": 20},
      {"id": "flats", "plot": "P", "floor_area": 500, "date": "2022-01-01", "replaces": ["shed"]}],
    "applications": [
      {"id": "cottage", "plot": "P", "filed": "2026-01-01", "priority": 1, "floor_area": 100, "replaces": ["flats"]},
      {"id": "hall", "plot": "P", "filed": "2026-01-01", "priority": 2, "floor_area": 380}]

The cottage is granted, and the hall is rightly refused. Now keep the cottage: take out its
application, add it as a building dated 2027-01-09 that replaces `flats`, and, since the shed stands,
give `flats` the `demolished` date 2027-01-09. Settle as of 2027-01-09.

- Right: the hall is still refused. Nothing was really demolished, and the cottage's consent may never
  be used, so the flats' area goes to nobody else (rules 1, 7 and 8 in NOTES.md).
- Seen: P retains 380, and `hall on P: granted 380.00 of 380.00`, with no warning. The flats and the
  hall come to 880 on a plot that may carry 500.

**2. Settling again on the same day grants a kept grant's area a second time.**

    "as_of": "2027-01-08",
    "buildings": [
      {"id": "house", "plot": "P", "floor_area": 300},
      {"id": "flats", "plot": "P", "floor_area": 400, "date": "2022-01-01", "replaces": ["house"]}],
    "applications": [
      {"id": "tower", "plot": "P", "filed": "2026-01-01", "priority": 1, "floor_area": 200, "replaces": ["flats"]}]

The tower is granted 200, and `remaining` is 0. Keep it in the same way as the cottage above, leave
`as_of` alone, and settle an application `garage` for 100.

- Right: the garage is refused, as it is a day later. The last 100 went to the tower, and a building
  that's dated after the settlement still uses its area (rule 1).
- Seen: P retains 100, and `garage on P: granted 100.00 of 100.00`. With the garage kept too, the
  settlement of 2027-01-09 shows 600 built and 100 overbuilt.

**3. A grant that replaces a building dated after the settlement can't be kept as README.md says.**

    "as_of": "2027-01-08",
    "buildings": [{"id": "hall", "plot": "P", "floor_area": 400, "date": "2028-01-01"}],
    "applications": [
      {"id": "flats", "plot": "P", "filed": "2026-01-01", "priority": 1, "floor_area": 450, "replaces": ["hall"]}]

The flats are granted, as NOTES.md allows. Keep them, dated 2027-01-09 and replacing `hall`.

- Right: a settlement with 450 built, since the program made this grant and the instructions were
  followed.
- Seen: exit code 1, `building flats replaces building hall, which isn't older`. The same happens to
  a grant that replaces one that was kept earlier on the same day.

### For the owner to decide

Each of these follows NOTES.md or README.md, but could hurt someone. All were run.

1. **Two kept replacements in turn are added together,** against rule 10 and the ticket's first "must
   hold". A plot may carry 1,000 and has a house of 400. A cottage of 150 replaces it and lapses on
   2027-01-09, and a villa of 450 replaces it from that day. As of 2027-01-08 the plot pays for the
   house and the villa, and 500 is refused, "as 150.00 is left". A day later it retains 550.
2. **A kept replacement can't be revised** (open question 2). A plot may carry 500, and flats of 500
   are kept in place of a house of 400. An application for 450 is refused if it names the flats ("100.00
   is left"), and also if it names both. If 450 is entered in place of the flats anyway and they then
   lapse, the plot shows 850 built.
3. **A smaller replacement holds area back with no word of why** (open question 1, which departs from
   the ticket). A plot may carry 500 and shows 150 built, but 300 is refused, "as 100.00 is left".
4. **A part can be refused a replacement of the same size, though it isn't overbuilt.** An estate has
   three parts of 500. Part a has an undated house of 400, and b builds 1,500. Then a receives 100 and
   c 600. Replacing the house with 400 is refused, "as 100.00 is left", since its area would go to b.
   Yet a retains 100 beside the house, and flats of 500 that are entered as kept leave it not overbuilt.
5. **A part that keeps to its share can be shown as overbuilt.** Of two parts of 500, east has 700 and
   west then builds 500. Each shows 200 overbuilt, though the estate is over by 200 in all.
6. **A transfer that's entered late takes area from a kept grant.** Flats of 500 are granted on
   2027-01-08 and kept, dated a day later. A transfer of 200 that's dated 2027-01-08 and entered
   afterwards moves in full, and the neighbor is granted it. The flats' plot is then overbuilt.
7. **A kept grant is granted again if its application stays in the register,** even under the same id,
   and can crowd out the next in line. README.md doesn't say to take the application out.
