Settlement as of 2027-01-08. All areas are floor areas in m².

Plots
plot  part of  entitlement  received  given  built  overbuilt  retained  granted  remaining
Q     -             500.00      0.00  10.00   0.00       0.00    490.00     0.00     490.00
C     -             200.00      0.00   0.00   0.00       0.00    200.00     0.00     200.00
east  P             250.00     10.00   0.00   0.00       0.00    260.00   260.00       0.00
west  P             250.00      0.00   0.00   0.00       0.00    250.00     0.00     250.00

Transfers
transfer  date        from   to    recorded  moved
T1        2014-12-31  Q      east     10.00   0.00  void: a plot didn't exist yet
T2        2015-01-01  Q      P        10.00   0.00  void: a plot had been divided
T3        2015-01-01  Q      west     10.00   0.00  void: the plots don't adjoin
T4        2016-01-01  C      east     10.00   0.00  void: the plots are in different zones
T6        2027-01-08  Q      east     10.00  10.00
T5        2027-01-09  north  east     10.00   0.00  not yet in effect

Applications, in the order served
hall on P: refused 10.00, as the plot has been divided
shed on north: refused 10.00, as the plot doesn't exist yet
loft on east: refused 260.00, as it's filed after the day of the settlement
villa on east: granted 260.00 of 260.00
  10.00 from the land of Q, by transfer T6
  250.00 from the land of P
