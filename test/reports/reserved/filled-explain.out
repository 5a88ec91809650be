  ann loses s1 as the depot closes.
    Takes n1 from bob, at 650.00.
  bob loses n1 to ann.
    Takes the reserved vacancy n2, at 650.00.
