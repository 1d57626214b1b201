Estate                                                450000.00

Debts paid                                            200000.00
  Bank                                                200000.00
    secured on flat, with 200000.00 covered

Gifts                                                 250000.00
  1: flat to Sam                                      230000.00
    handed over in kind
    130000.00 of its loans cleared
    70000.00 of its loans taken on
  2: 20000.00 to Compiler Fund                         20000.00

Remainder                                                  0.00
  3: to Ann                                                0.00

Each beneficiary receives
  Sam                                                 230000.00
  Compiler Fund                                        20000.00
  Ann                                                      0.00
