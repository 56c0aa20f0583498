# Reviews

## 2027-01-09, at b199db1 (after padded texts)
No bug was found.

### What was tried
- **Answers.** 20 million pairs of records in 620,000 random layouts of every meaning, against a separate model in Python that follows README.md. Nearly half of the pairs were equal. Order and equality always agreed, and equal records always hashed alike, in builds with and without AVX-512.
- **Reads outside a record.** Each of those records lay against an unreadable page, before it or after it, and half of the slices were longer than the record. Nothing faulted. A slice that's too short panics, as README.md says.
- **Hashes.** Sets of up to 530,000 similar records, with four seeds: two bits set, grids of integers and floats, short names moved between texts, booleans, optionals and vectors. None collided, and both the low and the high bits spread evenly.
- **Size and time.** Layouts of 256,000 fields, 128,000 cases, 32,000 unions in a row and 2^56 bytes each planned in under half a second. The slowest took 6 s, and had 200 unions of 255 cases, each followed by 60 one-byte fields. A nearly empty counted field in an array takes as long in 64 MiB of room as in 1 KiB.
- **Depth.** Mixed unions and counted fields, 1,000 levels deep, in arrays, in tuples and as twin cases, on a stack of 2 MiB.
- **As a user.** README.md's examples and `stet prove deps` in a new project, the demo, and the listings and error messages of 16 layouts, including the ticket's three refusals.

### For the owner to decide
Neither is counted as a bug, since README.md names both.

1. **Padded texts depart from the ticket's rule 3.** In a `:padded_text(4)`, `61 20 20 20` comes before `61 09 20 20`, but as plain texts it comes after. So a list that was sorted as plain texts, or by SQL's rule for padded columns, may be out of order for this plan if a name has a tab or another byte from 01 to 1f. A binary search of it could then miss a name. The ticket's rules 2 and 3 can't both hold in an order that's safe to sort by, so some departure is needed. Which one is the open question in NOTES.md.
2. **With the default seed, a stranger can give any number of records one hash.** Take a record of two `:unsigned(8)` fields, whose first is `0xf29d0f5848d04500`. With seed 0, 100,000 values of the second all had the same hash, so a table of them would take quadratic time. With seed 1 they all differed. README.md says to pass a random seed for such records, but `plan.hash(record)` and its example don't.

One fixed seed is also a little weak: `0x243f6a8885a308d3`, the first digits of pi. In the random layouts it gave 121 unequal pairs the same hash, and seed 0 and the random seeds gave none. No answer is wrong because of it.
