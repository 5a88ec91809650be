Moving: 4. Without a job: 1. Staying: 1.

Chain 1
  ann loses south-lead as the depot closes.
    Can't have north-lead: dev holds it and is protected.
    Can't have east-driver: at 80 km, it's beyond their travel limit.
    Takes north-driver from bob, at 655.50 plus protected pay of 64.50.
  bob loses north-driver to ann.
    Can't have east-loader: it needs the qualification forklift.
    Takes north-picker from eva, at 520.00 plus protected pay of 135.50.
  eva loses north-picker to bob.
    Takes the vacancy east-loader, at 560.00.

Chain 2
  cho loses south-driver as the depot closes.
    Can't have north-lead: dev holds it and is protected.
    Can't have north-picker: bob holds it and isn't junior.
    Takes the vacancy east-driver, at 660.00.

Chain 3
  fay loses south-picker as the depot closes.
    Can't have north-picker: bob holds it and isn't junior.
    Has no option left.

Staying
  dev keeps north-lead.
