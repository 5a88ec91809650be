  bob keeps n1.
