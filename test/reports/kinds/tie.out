  ann loses s1 as the depot closes.
    Chooses driver at north.
    Takes n1 from E9, at 650.00.
  E9 loses n1 to ann.
    Can't have driver at north (closest: n2): E10 holds it and isn't junior.
    Has no option left.
