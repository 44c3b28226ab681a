Awarded 10 of 10 cars.

Build list
Car  Dealer  Version  For         Why
  1  Brook   Top      order B-17  lowest supply, 4.0 days (2 cars, 15 sold in 30 days)
  2  Cole    Eco      order C-4   lowest supply, 45.0 days (6 cars, 4 sold in 30 days); no sunroof left for an earlier order
  3  Dale    Base     choice 1    lowest supply, 0.0 days (0 cars, the dealers' average of 27 sold in 70 days)
  4  Brook   Sport    choice 1    lowest supply, 10.0 days (5 cars, 15 sold in 30 days); declined by Ashby as Sport
  5  Ashby   Eco      choice 2    lowest supply, 2.5 days (2 cars, 8 sold in 10 days); no red left for a higher choice
  6  Dale    Base     choice 1    lowest supply, 2.6 days (1 car, the dealers' average of 27 sold in 70 days)
  7  Ashby   Eco      choice 2    lowest supply, 3.8 days (3 cars, 8 sold in 10 days); no red left for a higher choice
  8  Dale    Base     choice 1    lowest supply, 5.2 days (2 cars, the dealers' average of 27 sold in 70 days)
  9  Brook   Base     choice 2    lowest supply, 6.0 days (3 cars, 15 sold in 30 days); no red left for a higher choice
 10  Brook   Base     choice 2    lowest supply, 8.0 days (4 cars, 15 sold in 30 days); no red left for a higher choice

Orders still waiting
Order  Dealer  Version  Why
C-3    Cole    Top      no sunroof left after other orders
C-5    Cole    Eco      not verified

Dealers
Dealer  For orders  For showroom  Days of supply now
Ashby            0             2                 3.8
Brook            1             3                12.0
Cole             1             0                52.5
Dale             0             3                 7.8

Scarce options
Option   Used  Limit
hybrid      4      4
red         2      2
sunroof     1      1
