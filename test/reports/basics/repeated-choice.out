Moving: 2. Without a job: 1. Staying: 0.

Chain 1
  ann loses s1 as the depot closes.
    Takes n1 from bob, at 650.00.
  bob loses n1 to ann.
    Takes the vacancy n2, at 650.00.

Chain 2
  kid loses s2 as the depot closes.
    Can't have n4: it needs the qualification hazmat.
    Can't have n2: bob holds it and isn't junior.
    Can't have n4: it needs the qualification hazmat.
    Has no option left.
