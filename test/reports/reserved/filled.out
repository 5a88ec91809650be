Moving: 3. Without a job: 1. Staying: 0.

Chain 1
  ann loses s1 as the depot closes.
    Can't have n1: it's reserved.
    Takes the vacancy N1, at 400.00 plus protected pay of 250.00.

Chain 2
  bob loses s2 as the depot closes.
    Chooses Van at north.
    Takes the reserved vacancy n1, at 600.50 plus protected pay of 49.50.

Chain 3
  cho loses s3 as the depot closes.
    Can't have n1: bob holds it and isn't junior.
    Takes n3 from eva, at 650.00.
  eva loses n3 to cho.
    Has no option left.
