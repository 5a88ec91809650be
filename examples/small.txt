Moving: 2. Without a job: 0. Staying: 1.

Chain 1
  ann loses south-driver as the depot closes.
    Can't have north-lead: cho holds it and isn't junior.
    Takes north-driver from bob, at 650.00 plus protected pay of 50.00.
  bob loses north-driver to ann.
    Takes the vacancy north-picker, at 520.00 plus protected pay of 130.00.

Staying
  cho keeps north-lead.
