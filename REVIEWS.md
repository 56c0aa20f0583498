# Reviews

## 2027-01-09, at b199db1 (after padded texts)
No bug was found.

### What was tried
- **Answers.** 20 million pairs of records in 620,000 random layouts of every meaning, against a separate model in Python that follows README.md. Nearly half of the pairs were equal. Order and equality always agreed, and equal records always hashed alike, in builds with and without AVX-512.
- **Reads outside a record.** Each of those records lay against an unreadable page, before it or after it, and half of the slices were longer than the record. Nothing faulted. A slice that's too short panics, as README.md says.
- **Hashes.** Sets of up to 530,000 similar records, with four seeds: two bits set, grids of integers and floats, short names moved between texts, booleans, optionals and vectors. None collided, and both the low and the high bits spread evenly.
- **Size and time.** Layouts of 256,000 fields, 128,000 cases, 32,000 unions in a row and 2^56 bytes each planned in under half a second. The slowest took 6 s, and had 200 unions of 255 cases, each followed by 60 one-byte fields. A nearly empty counted field in an array takes as long in 64 MiB of room as in 1 KiB.
- **Depth.** Mixed unions and counted fields, 1,000 levels deep, in arrays, in tuples and as twin cases, on a stack of 2 MiB.
- **As a user.** README.md's examples and `stet prove deps` in a new project, the demo, and the listings and error messages of 16 layouts, including the ticket's three refusals.

### For the owner to decide
Neither is counted as a bug, since README.md names both.

1. **Padded texts depart from the ticket's rule 3.** In a `:padded_text(4)`, `61 20 20 20` comes before `61 09 20 20`, but as plain texts it comes after. So a list that was sorted as plain texts, or by SQL's rule for padded columns, may be out of order for this plan if a name has a tab or another byte from 01 to 1f. A binary search of it could then miss a name. The ticket's rules 2 and 3 can't both hold in an order that's safe to sort by, so some departure is needed. The owner has since settled it as built.
2. **With the default seed, a stranger can give any number of records one hash.** Take a record of two `:unsigned(8)` fields, whose first is `0xf29d0f5848d04500`. With seed 0, 100,000 values of the second all had the same hash, so a table of them would take quadratic time. With seed 1 they all differed. README.md says to pass a random seed for such records, but `plan.hash(record)` and its example don't.

One fixed seed is also a little weak: `0x243f6a8885a308d3`, the first digits of pi. In the random layouts it gave 121 unequal pairs the same hash, and seed 0 and the random seeds gave none. No answer is wrong because of it.

## 2027-01-09, at dc92ccd (a second look)
No bug was found. This review looked where the one above didn't.

### What was tried
- **Known answers from C.** 3,000 random structs that gcc laid out, with bit fields, packing, big-endian storage, half floats, unions, inline vectors and both kinds of text. C filled 36,000 pairs from known values over junk, and those values gave the right order, equality and equal hashes. About 30,000 pairs were ties.
- **Other builds.** The project's random comparisons, 548,000 pairs, as JavaScript, as Wasm, with `--dev` and with `--min`. All agreed with the plain version. No build for another processor was run.
- **Listings.** The text from `describe` was run as a program, for 15,700 random layouts without bit fields. It gave the plan's own answers on 157,000 pairs.
- **Errors.** 47,000 layouts with one fault planted somewhere in them, of every kind but `:too_deep`. Each message named the right field and problem.
- **As an importer.** A plan as a `const`, copied, frozen, and shared by threads and tasks, also in a release. A sort of a million records with 256,000 ties, and fields beyond 4 GiB.
- **Times.** Arrays of 4,096 to a million elements that are equal but spelled differently: zeros, NaNs, wide booleans and padded texts, and floats in nested arrays. The time grew about in step with the size.
- **The gaps that README.md names,** in the hash and the stack. See below.

### For the owner to decide
None is counted as a bug. README.md says that a random seed is only a hurdle and that the stack can run out, and it promises no time for the third.

1. **A stranger can make many records collide without knowing the seed.** So a random seed limits the attack in the review above, but doesn't end it.
   - *Input.* A record of `:bytes(64)`, as eight little-endian words. For each p from 0 to 3, choose any i from 0 to 31. Word 2p is `row_salts[2p] ^ i`, and word 2p + 1 is `row_salts[2p + 1] ^ ((31 - i) << 9)`, with the salts in src/mixing.stet. That makes 1,048,576 different records.
   - *What happened.* They had 281,731 hashes with seed 1, and from 59,111 to 450,805 with each of 30 random seeds. Without the salts, they all had different hashes.
   - *The harm.* It grows with the count of records, though far more slowly than with a known seed. A chained table of those records took up to 1.3 s to fill, against 0.3 s. With 63 in place of 31 there are 16.8 million records and about a million hashes, and it took 31 s and 46 s with seeds 1 and 2, against 7 s. A caller that took equal hashes for equal records would lose most of them.
   - *The smallest case.* In a record of two `:unsigned(8)` fields, (`0x13198a2e03707344`, `0xa4093822299f33d0`) and (`0x13198a2e03707345`, `0xa4093822299f31d0`) had the same hash for 10,785 of 200,000 random seeds, which is 1 in 19.
2. **In JavaScript and Wasm, a layout within the limit of 1,000 levels can stop the program.** On node's default stack, 700 nested counted fields get a plan in JavaScript, and `compare` then stops with "The recursion is too deep". With 1,000 nested unions, `Plan(layout)` stops. In Wasm both stop at 1,000 levels, and tests/deep.stet crashed node itself. 500 levels worked in both builds, and JavaScript ran all of tests/deep.stet once node had README.md's 2 MiB. It only matters if a stranger supplies layouts there.
3. **In an array, comparing takes time for unused room.** Take 16 `:text(65536)`s that each hold "name" and then zeros. `equal` and `compare` take 58 µs on two such records if the texts are an array, and 0.1 µs if they're 16 fields. At a size of 4,096 it's 3 µs. A union with one large case that isn't in use does the same, in an array or in a counted field's live elements. Hashing isn't affected.
