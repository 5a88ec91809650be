Moving: 2. Without a job: 0. Staying: 0.

Chain 1
  ann loses s1 as the depot closes.
    Chooses driver at north.
    Takes the vacancy n3, at 680.00.

Chain 2
  bob loses s2 as the depot closes.
    Chooses driver at north.
    Takes the vacancy n2, at 650.00.
