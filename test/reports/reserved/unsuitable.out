Moving: 2. Without a job: 0. Staying: 0.

Chain 1
  ann loses s1 as the depot closes.
    Can't have s2: it's at the closing depot.
    Can't have n1: it needs the qualification hazmat.
    Can't have e1: at 80 km, it's beyond their travel limit.
    Takes n2 from eva, at 650.00.
  eva loses n2 to ann.
    Takes the vacancy n3, at 520.00 plus protected pay of 130.00.
