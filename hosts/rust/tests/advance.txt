Estate                                                 90000.00

Debts paid                                                 0.00

Gifts                                                      0.00

Remainder                                              90000.00
  1: to Ann                                            10000.00
    30000.00 counted as an advance
  2: to Sam                                            40000.00
  3: to Tom                                            40000.00

Each beneficiary receives
  Ann                                                  10000.00
  Sam                                                  40000.00
  Tom                                                  40000.00
