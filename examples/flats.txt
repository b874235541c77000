Settlement as of 2027-01-08. All areas are floor areas in m².

Plots
plot  part of  entitlement  received  given   built  overbuilt  retained  granted  remaining
P     -             500.00      0.00   0.00  400.00       0.00    100.00   450.00      50.00

Applications, in the order served
flats on P: granted 450.00 of 450.00, replacing house
  400.00 from the land of P, freed by demolition
  50.00 from the land of P
garage on P: refused 60.00, as 50.00 is left
