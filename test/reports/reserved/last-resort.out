Moving: 2. Without a job: 0. Staying: 1.

Chain 1
  ann loses s1 as the depot closes.
    Can't have n1: eva holds it, and a suitable vacancy comes first.
    Chooses driver at north.
    Takes the reserved vacancy n3, at 680.00.

Chain 2
  bob loses s2 as the depot closes.
    Can't have n3: ann holds it and isn't junior.
    Takes the reserved vacancy n2, at 650.00.

Staying
  eva keeps n1.
