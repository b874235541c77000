Settlement as of 2027-01-08. All areas are floor areas in m².

Plots
plot  part of  entitlement  received  given   built  overbuilt  retained  granted  remaining
P     -            1000.00      0.00   0.00  450.00       0.00    400.00   400.00       0.00

Applications, in the order served
stable on P: refused 100.00, as barn is already being replaced
school on P: granted 400.00 of 550.00
  400.00 from the land of P
