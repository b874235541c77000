Settlement as of 2027-01-08. All areas are floor areas in m².

Plots
plot  part of  entitlement  received  given  built  overbuilt  retained  granted  remaining
Q     -            1000.00    150.00  25.00   0.00       0.00   1125.00  1100.00      25.00
R     -             100.00     25.00   0.00   0.00       0.00    125.00     0.00     125.00
east  P             337.50      0.00  75.00   0.00       0.00    262.50     0.00     262.50
west  P             112.50      0.00  25.00   0.00       0.00     87.50     0.00      87.50

Transfers
transfer  date        from  to  recorded  moved
T1        2010-01-01  P     Q      50.00  50.00
T2        2020-01-01  east  Q     100.00  75.00  cut to the limit on giving
T3        2020-01-01  west  Q     100.00  25.00  cut to the limit on giving
T4        2021-01-01  Q     R      40.00  25.00  cut to the limit on receiving

Applications, in the order served
flats on Q: granted 1100.00 of 1100.00
  975.00 from the land of Q
  50.00 from the land of P, by transfer T1
  75.00 from the land of P, by transfer T2
