Moving: 3. Without a job: 2. Staying: 2.

Chain 1
  ann loses s1 as the depot closes.
    Chooses driver at north.
    Takes n3 from eva, at 600.00 plus protected pay of 50.00.
  eva loses n3 to ann.
    Can't have driver at north (closest: n1): cho holds it and isn't junior.
    Has no option left.

Chain 2
  bob loses s2 as the depot closes.
    Chooses driver at north.
    Takes n2 from dev, at 650.00.
  dev loses n2 to bob.
    Chooses driver at north.
    Takes n4 from fay, at 650.00.
  fay loses n4 to dev.
    Can't have driver at north (closest: n4): dev holds it and isn't junior.
    Has no option left.

Staying
  cho keeps n1.
  gus keeps n5.
