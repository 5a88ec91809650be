Moving: 5. Without a job: 0. Staying: 0.

Chain 1
  ann loses s1 as the depot closes.
    Chooses driver at north.
    Takes the vacancy n2, at 680.00.

Chain 2
  bob loses s2 as the depot closes.
    Chooses driver at north.
    Takes the vacancy n10, at 650.00 plus protected pay of 10.00.

Chain 3
  cho loses s3 as the depot closes.
    Chooses driver at north.
    Takes the vacancy n9, at 650.00 plus protected pay of 10.00.

Chain 4
  dev loses s4 as the depot closes.
    Chooses driver at north.
    Takes n5 from eva, at 650.00 plus protected pay of 10.00.
  eva loses n5 to dev.
    Chooses driver at north.
    Takes the vacancy n1, at 700.00.
