Moving: 1. Without a job: 1. Staying: 5.

Chain 1
  ann loses s1 as the depot closes.
    Takes n1 from bob, at 650.00.
  bob loses n1 to ann.
    Can't have driver at south (closest: s1): it's at the closing depot.
    Can't have loader at north (closest: n10): it needs the qualification crane.
    Can't have driver at east (closest: e2): at 60 km, it's beyond their travel limit.
    Can't have lead at north (closest: l2): dev holds it and is protected.
    Can't have picker at north (closest: p2): fay holds it and isn't junior.
    Has no option left.

Staying
  eva keeps p1.
  cho keeps l1.
  fay keeps p2.
  dev keeps l2.
  gus keeps p3.
