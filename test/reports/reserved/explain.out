  ann loses s1 as the depot closes.
    Takes n1 from bob, at 700.00.
  bob loses n1 to ann.
    Can't have n2: it's reserved.
    Can't have n3: eva holds it, and a suitable vacancy comes first.
    Takes the vacancy e1, at 600.00 plus protected pay of 100.00.
