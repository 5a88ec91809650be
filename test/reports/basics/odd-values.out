Moving: 1. Without a job: 0. Staying: 0.

Chain 1
  ann loses s1 as the depot closes.
    Can't have n1: it needs the qualification van�.
    Takes the vacancy n2, at 950.00 plus protected pay of 250.00.
