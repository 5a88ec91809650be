Moving: 2. Without a job: 2. Staying: 1.

Chain 1
  E10 loses s2 as the depot closes.
    Takes the vacancy n1, at 650.00.

Chain 2
  E9 loses s1 as the depot closes.
    Can't have n1: E10 holds it and isn't junior.
    Can't have n2: bob holds it and isn't junior.
    Takes n3 from cho, at 650.00.
  cho loses n3 to E9.
    Has no option left.

Chain 3
  kim loses s3 as the depot closes.
    Can't have n1: E10 holds it and isn't junior.
    Can't have n2: bob holds it and isn't junior.
    Has no option left.

Staying
  bob keeps n2.
