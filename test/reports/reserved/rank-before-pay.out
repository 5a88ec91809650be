Moving: 1. Without a job: 0. Staying: 1.

Chain 1
  ann loses s1 as the depot closes.
    Can't have n1: bob holds it, and a suitable vacancy comes first.
    Takes the reserved vacancy n2, at 500.00 plus protected pay of 150.00.

Staying
  bob keeps n1.
