# Reviews

## 2027-01-08, at f6ed30e: no bug found
All of this was tried on the release crate, from a Rust caller that isn't committed.

- The ticket's cases 1 to 6, a printed advance, the README's example, and advances within two cents
  of where a share drops out.
- Two million generated estates, on eight threads, against a model written for this review. Every
  amount and refusal that was compared agreed. They had many ties, amounts and weights up to
  2^63 - 1, lines of descent that meet, and names that are empty, look alike or hold a NUL. In about
  180,000, a share dropped out while there was money to divide.
- All 65,536 ways to link four people. Each was refused just when it had a loop.
- A million shares with advances, in five patterns (1 s at most), and 200,000 generations on a small
  stack, a loop that long, and a person with that many parents (under 0.5 s each). Memory didn't grow
  over 600,000 calls, most of them refused.
- The sample program, with a late debt on each side of each point where a class runs out, with bad
  amounts, and on a full disk.

### For the owner to decide
None of these breaks the spec, the ticket or the notes, but each could mislead an adviser. Weights
are 1 unless given.

1. **An advance that's more than its part is printed as wholly counted.** Leave 30,000.00 to Ann
   (advance 60,000.00), Sam and Tom. They get 0.00, 15,000.00 and 15,000.00, and the worksheet says
   "60000.00 counted as an advance". Nothing says that Ann dropped out, so a reader who reworks it
   gets 30,000.00 each. Should the working say so? The rule itself is the open question in NOTES.md.
2. **An advance belongs to a share, and not to a person.** Should the adviser be warned of these?
   - Entered on both a will's share and an heir's share, it's charged twice. Leave 90,000.00 to Ann
     (advance 12,000.00), Sam and Pat, whose share fails to the heirs at law, Ann and Sam. Ann's total
     is 39,000.00, or 33,000.00 if her heir's share gives the advance too.
   - What one share can't absorb isn't carried to the same person's other share. Leave 30,000.00 in
     three shares, to Ann (advance 60,000.00), Ann again and Sam. She gets 15,000.00. With one share
     of weight 2, she gets 0.00.
   - It can't be charged to one branch of a family's share. Leave 90,000.00 in one share to Morgan's
     descendants, with Ann's 30,000.00 as its advance. That's printed as counted, yet Ann and Bob's
     branch still get 45,000.00 each.
3. **A fully mortgaged item is handed over while creditors go unpaid,** as is one listed at 0.00. With
   savings of 1,000.00, a card owed 5,000.00, and a flat worth 200,000.00 that secures 200,000.00, Sam
   gets the flat in kind and the card is 4,000.00 short. Valued one cent higher, the flat isn't
   handed over. Should an insolvent estate hand over anything?
4. **The sample worksheet prints a name's line breaks as they are.** A beneficiary named
   `"Zed\n  Tom      99.00"` prints what looks like a row for Tom. The library's data is right. It
   matters only if that printer is copied into a program that takes names from outside.
