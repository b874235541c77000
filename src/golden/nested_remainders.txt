Settlement as of 2027-01-08. All areas are floor areas in m².

Plots
plot  part of  entitlement  received   given   built  overbuilt  retained  granted  remaining
N     -             500.00      0.00  180.00    0.00       0.00    320.00     0.00     320.00
farm  P             240.00     80.00    0.00  560.00     240.00      0.00     0.00       0.00
west  P             180.00      0.00    0.00    0.00       0.00    120.00    30.00       0.00
e1    east           90.00      0.00    0.00    0.00       0.00     90.00    90.00       0.00
e2    east           90.00      0.00    0.00    0.00       0.00     90.00     0.00       0.00

Contested remainders
120.00 left of P is shared by east (up to 120.00), west (up to 120.00)
120.00 left of east is shared by e1 (up to 90.00), e2 (up to 90.00)

Transfers
transfer  date        from  to    recorded   moved
T1        2000-01-01  N     P       100.00  100.00
T2        2020-01-01  N     farm     80.00   80.00

Applications, in the order served
villa on e1: granted 90.00 of 90.00
  20.00 from the land of P
  70.00 from the land of N, by transfer T1
flats on west: granted 30.00 of 100.00
  30.00 from the land of N, by transfer T1
