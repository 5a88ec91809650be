Moving: 2. Without a job: 0. Staying: 0.

Chain 1
  ann loses s1 as the depot closes.
    Can't have e1: at 31 km, it's beyond their travel limit.
    Takes n1 from bob, at 650.00.
  bob loses n1 to ann.
    Can't have w1: at 1 km, it's beyond their travel limit.
    Takes the vacancy n2, at 600.00 plus protected pay of 50.00.
