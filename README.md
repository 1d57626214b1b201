# Estate Distribution Worksheet

A library for Rust programs, written in Stet. It works out what each beneficiary receives when debts
shrink an estate, named items are gone or an heir has died first.
