Settlement as of 2027-01-08. All areas are floor areas in m².

Plots
plot  part of  entitlement  received    given  built  overbuilt  retained  granted  remaining
N     -            1000.00   1000.00  1000.00   0.00       0.00   1000.00     0.00    1000.00
east  P            1000.00      0.00  1000.00   0.00       0.00      0.00     0.00       0.00
west  P            1000.00      0.00     0.00   0.00       0.00   1000.00  1000.00       0.00

Transfers
transfer  date        from  to  recorded    moved
T1        2010-01-01  N     P    1000.00  1000.00
T2        2020-01-01  east  N    1000.00  1000.00
T3        2021-01-01  west  N     100.00     0.00  cut to the giver's unused area

Applications, in the order served
flats on west: granted 1000.00 of 1000.00
  1000.00 from the land of N, by transfer T1
