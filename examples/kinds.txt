Moving: 2. Without a job: 0. Staying: 2.

Chain 1
  ann loses s1 as the depot closes.
    Can't have lead at north (closest: n-lead2): bob holds it and isn't junior.
    Chooses driver at north.
    Takes n3 from eva, at 650.00.
  eva loses n3 to ann.
    Can't have driver at north (closest: n2): cho holds it and isn't junior.
    Takes the vacancy n4, at 520.00 plus protected pay of 130.00.

Staying
  bob keeps n-lead2.
  cho keeps n2.
