Estate                                                 65100.00

Debts paid                                             10999.99
  Funeral home                                          4800.00
  Card issuer                                           6199.99

Gifts                                                  19100.00
  Clause 1: workstation to Priya                        3200.00
    handed over in kind
  Clause 2: server rack is gone                            0.00
  Clause 3: oscilloscope to Sam (substitute)             900.00
    handed over in kind
  Clause 4: 10000.00 to Compiler Fund                  10000.00
  Clause 5: 5000.00 to Docs Project                     5000.00

Remainder                                              35000.01
  Clause 6(a): to Ann                                  17500.01
  Clause 6(b): to Bob's descendants (anti-lapse)       17500.00
    Dee, through Bob                                    8750.00
    Eli, through Bob                                    8750.00

Each beneficiary receives
  Priya                                                 3200.00
  Sam                                                    900.00
  Compiler Fund                                        10000.00
  Docs Project                                          5000.00
  Ann                                                  17500.01
  Dee                                                   8750.00
  Eli                                                   8750.00
