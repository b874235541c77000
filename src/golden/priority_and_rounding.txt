Settlement as of 2027-01-08. All areas are floor areas in m².

Plots
plot  part of  entitlement  received  given  built  overbuilt  retained  granted  remaining
a     P              33.35      0.00   0.00   0.00       0.00     33.35    33.35       0.00
b     P              33.35      0.00   0.00   0.00       0.00     33.35     0.00      33.35
c     P              33.31      0.00   0.00   0.00       0.00     33.31     0.00      33.31

Applications, in the order served
big on b: refused 33.36, as 33.35 is left
early on a: granted 30.00 of 30.00
  30.00 from the land of P
zinc on a: granted 3.35 of 20.00
  3.35 from the land of P
alder on a: refused 20.00, as 0.00 is left
low on a: refused 5.00, as 0.00 is left
