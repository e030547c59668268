Invoice for 2027-01

Charges                    Units   Price  Amount
messages (sum)            24,500
  Free                     1,000
  1 to 10,000             10,000    0.01  100.00
  10,001 to 100,000       13,500  0.0075  101.25
  Over 100,000                 0   0.005    0.00
  Total                                   201.25

seats (distinct users)         3
  1 to 2                       0   30.00    0.00
  Over 2                       3   25.00   75.00
  Total                                    75.00

requests (peak)            3,200
  Free                       500
  3 blocks of 1,000        2,700   12.50   37.50
  Total                                    37.50

Subtotal                                  313.75
Less credit                               241.25
Shortfall against 500.00                  186.25
Amount due                                258.75

Credits         Expires               Opening   Spent  Remaining
trial           2026-12-31 (expired)    20.00    0.00      20.00
launch          2027-03-31             250.00  201.25      48.75
  for messages                                 201.25
goodwill        never                   40.00   40.00       0.00
  for seats                                     40.00
