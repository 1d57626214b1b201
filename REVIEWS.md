# Reviews
The owner has since decided every question below. NOTES.md has the rules as they stand.

## 2027-01-08, at f6ed30e: no bug found
All of this was tried on the release crate, from a Rust caller that isn't committed.

- The ticket's cases 1 to 6, a printed advance, the README's example, and advances within two cents
  of where a share drops out.
- Two million generated estates, on eight threads, against a model written for this review. Every
  amount and refusal that was compared agreed. They had many ties, amounts and weights up to
  2^63 - 1, lines of descent that meet, and names that are empty, look alike or hold a NUL. In about
  180,000, a share dropped out while there was money to divide.
- All 65,536 ways to link four people. Each was refused just when it had a loop.
- A million shares with advances, in five patterns (1 s at most), and 200,000 generations on a small
  stack, a loop that long, and a person with that many parents (under 0.5 s each). Memory didn't grow
  over 600,000 calls, most of them refused.
- The sample program, with a late debt on each side of each point where a class runs out, with bad
  amounts, and on a full disk.

### For the owner to decide
None of these breaks the spec, the ticket or the notes, but each could mislead an adviser. Weights
are 1 unless given.

1. **An advance that's more than its part is printed as wholly counted.** Leave 30,000.00 to Ann
   (advance 60,000.00), Sam and Tom. They get 0.00, 15,000.00 and 15,000.00, and the worksheet says
   "60000.00 counted as an advance". Nothing says that Ann dropped out, so a reader who reworks it
   gets 30,000.00 each. Should the working say so? The rule itself is the open question in NOTES.md.
2. **An advance belongs to a share, and not to a person.** Should the adviser be warned of these?
   - Entered on both a will's share and an heir's share, it's charged twice. Leave 90,000.00 to Ann
     (advance 12,000.00), Sam and Pat, whose share fails to the heirs at law, Ann and Sam. Ann's total
     is 39,000.00, or 33,000.00 if her heir's share gives the advance too.
   - What one share can't absorb isn't carried to the same person's other share. Leave 30,000.00 in
     three shares, to Ann (advance 60,000.00), Ann again and Sam. She gets 15,000.00. With one share
     of weight 2, she gets 0.00.
   - It can't be charged to one branch of a family's share. Leave 90,000.00 in one share to Morgan's
     descendants, with Ann's 30,000.00 as its advance. That's printed as counted, yet Ann and Bob's
     branch still get 45,000.00 each.
3. **A fully mortgaged item is handed over while creditors go unpaid,** as is one listed at 0.00. With
   savings of 1,000.00, a card owed 5,000.00, and a flat worth 200,000.00 that secures 200,000.00, Sam
   gets the flat in kind and the card is 4,000.00 short. Valued one cent higher, the flat isn't
   handed over. Should an insolvent estate hand over anything?
4. **The sample worksheet prints a name's line breaks as they are.** A beneficiary named
   `"Zed\n  Tom      99.00"` prints what looks like a row for Tom. The library's data is right. It
   matters only if that printer is copied into a program that takes names from outside.

## 2027-01-08, at 2b92468: no bug found
This review looked where the one above didn't. It also used the release crate, from a Rust caller
that isn't committed.

- About 150,000 accepted estates, most small and a few with thousands of lines, each run again with
  one thing changed. No payment or total moved for scaled weights, in-laws, lines that died out,
  repeated parents, lines of 0.00, failed gifts left out, or long names. Nor did one for advances in
  step with the weights, where failed shares go to the others. Reordering the people or the clauses
  moved a total by 0.30 at most, and could decide a refusal over 0.01, as NOTES.md says.
- The printed worksheet of each, read back. Every section added up, and selling what isn't handed
  over in kind raised exactly the cash to be paid.
- About 58,000 `NoHeir` refusals. An heir at law who was then added got just the amount refused.
- Reading amounts: all 5.4 million texts of up to seven characters from `019.-+e,` and a space, and
  two million amounts printed and read back.
- The crate's `borrowed::distribute`, which agreed with `distribute` on 50,000 estates. 6,000 memory
  limits, and stacks from 16 KB, gave the same answer or an error. 30,000 brief threads leaked nothing.
- The odd cents among 300,000 debts, in six patterns, against a plain sort (0.1 s each).
- A family of 260,000 (1 s), and 100,000 classes (14 s, where README.md says 10). Two unreal shapes
  that "What's slow" doesn't name also take seconds, since the working has four million branches:
  2,000 gifts down one line of 2,000 generations (4.5 s), and 12 intermarried generations of 2,000,
  with branches at the nearest survivors (2.5 s).

### For the owner to decide
I don't count these as bugs, but each could mislead an adviser. Morgan's children are Ann, and Bob,
who died first and left Dee and Eli.

1. **An item listed in halves puts its whole loan on one half.** NOTES.md says to list each half as
   an asset, to leave an item to two friends, but a debt names just one asset. Leave halves of
   150,000.00 to Sam and Tom, with a mortgage of 200,000.00 that names Sam's and passes with it.
   Savings are 100,000.00, and the remainder is Ann's. Sam gets 0.00, Tom 150,000.00 and Ann
   50,000.00. With the debt halved too, they get 50,000.00, 50,000.00 and 100,000.00. Should the
   advice say to split the loan as well?
2. **Treating someone as having died first can cut another branch.** `Person.survived` says to enter
   them as dead, as an adviser would for an heir who disclaims. Leave 120,000.00 to Morgan's
   descendants, with branches at the nearest survivors, where Ann has four children. Dee and Eli get
   30,000.00 each. If Ann disclaims, they get 20,000.00 each, and her side goes from 60,000.00 to
   80,000.00. Should the adviser be warned, in case the law passes on only her own share?
3. **The worksheet prints someone who died first just like someone who's paid.** Under 90,000.00 to
   Morgan's descendants, it has "Ann, through Morgan" and "Bob, through Morgan" at 45,000.00 each, and
   then Dee and Eli at 22,500.00 each, all at one indent. Those rows come to 135,000.00, though the
   totals at the end are right. Should Bob's row be marked, or his children's indented?
4. **"41.000" is read as 41.00,** though "41,000" and "41.001" are refused. Someone who writes
   thousands with a point gets a worksheet for a late debt a thousand times too small. The crate's
   `Money` reads all text that way. Should three decimal places be refused?
5. **An odd cent can decide whether an item is sold.** The only assets are items of 6,000.00, 6,000.00
   and 2,000.00, given in one class. The last is handed over in kind if the debts are 0.02 or 0.04,
   but not if they're 0.03 or 0.05. Is it all right that a larger debt can leave someone better off?
6. **The sample program exits with 0, and says nothing, if its output isn't open for writing,** as
   with `>&-` or `1</dev/null`. NOTES.md says that a failed write is reported, but it and the ticket
   name only a full disk and a closed pipe. Should this be reported too?
