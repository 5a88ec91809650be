Moving: 4. Without a job: 1. Staying: 0.

Chain 1
  ann loses s1 as the depot closes.
    Can't have driver at north (closest: n2): eva holds it, and a suitable vacancy comes first.
    Can't have n1: dev holds it, and a suitable vacancy comes first.
    Chooses picker at north.
    Takes the vacancy p1, at 520.00 plus protected pay of 130.00.

Chain 2
  bob loses s2 as the depot closes.
    Takes the vacancy p2, at 520.00 plus protected pay of 130.00.

Chain 3
  cho loses s3 as the depot closes.
    Can't have picker at north (closest: p2): bob holds it and isn't junior.
    Takes n1 from dev, at 650.00.
  dev loses n1 to cho.
    Can't have n1: cho holds it and isn't junior.
    Chooses driver at north.
    Takes n2 from eva, at 650.00.
  eva loses n2 to dev.
    Has no option left.
