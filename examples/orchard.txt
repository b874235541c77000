Settlement as of 2027-01-08. All areas are floor areas in m².

Plots
plot    part of  entitlement  received   given    built  overbuilt  retained  granted  remaining
meadow  -             600.00      0.00  125.00   250.00       0.00    225.00     0.00     225.00
farm    orchard       500.00      0.00    0.00  1100.00     600.00      0.00     0.00       0.00
east    orchard       500.00      0.00    0.00     0.00       0.00    400.00   150.00       0.00
west    orchard       500.00    125.00    0.00     0.00       0.00    525.00   375.00       0.00

Contested remainders
400.00 left of orchard is shared by east (up to 400.00), west (up to 400.00)

Transfers
transfer  date        from    to    recorded   moved
T1        2021-03-15  meadow  west    200.00  125.00  cut to the limit on receiving
T2        2022-09-01  meadow  east    100.00    0.00  void: the plots don't adjoin

Applications, in the order served
flats on west: granted 375.00 of 375.00
  125.00 from the land of meadow, by transfer T1
  250.00 from the land of orchard
villa on east: refused 400.00, as 150.00 is left
studio on east: granted 150.00 of 180.00
  150.00 from the land of orchard
