Moving: 1. Without a job: 0. Staying: 1.

Chain 1
  ann loses s1 as the depot closes.
    Can't have driver at north (closest: n10): it's reserved.
    Chooses driver at east.
    Takes the vacancy e1, at 650.00.

Staying
  eva keeps n5.
