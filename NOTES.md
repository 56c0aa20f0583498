# Notes

## Open questions about the spec
- **Is a NaN equal to itself?** The spec names only the two zeros. Here every NaN equals every other, and comes after infinity, since a record that doesn't equal itself can't be sorted or found in a hash table. To compare a float by its bits, describe it as an integer.
- **What does a tag mean if the layout doesn't list it?** The layout has to say, in the union's `otherwise` fields. There's no default, since a guess could make different records equal.
- **May fields overlap?** Here they may, and each is compared in its turn. Runtimes keep tags inside payloads, as with a pointer that's zero for "none".
- **How deep may a layout nest?** The spec gives no limit, but the stack does. Here it's 1,000 levels, which take about 1 MiB of stack to plan. A runtime whose threads have less needs a lower limit, or one that the caller passes.
- **Must the hash hold up against an attacker?** The spec only asks that equal records hash alike. Here the hash is a fast one that takes a seed, which is 0 unless the caller passes another. A keyed hash such as SipHash would resist a determined attacker, and be slower.

## Rules that must always hold
1. Two records are equal exactly when all their fields have the same values. Padding, unused union space, text after a terminator and the spelling of a zero never matter.
2. Records that compare equal hash alike, whatever their unused bytes contain.
3. Records are ordered exactly as if their fields were compared one by one, in declared order.
4. Fields are merged into a raw comparison only when that can't change the answer.
5. Comparing or hashing never allocates.
6. Whatever bytes a record holds, comparing or hashing it gives an answer, and reads nothing outside it. A layout that would break this is refused when its plan is built.

## Other rules
- A layout is refused if a field sticks out of its record or union, a number has a size that can't be read, a bit field is empty or sticks out of its integer, a tag isn't an integer or a boolean, or a case's tag is repeated or is one that the tag field can't hold.
- No array may be larger than the largest record, 2^56 bytes, even as the element of an empty array.
- A union's cases are ordered by their tags' values, and not by the order in which they're listed. A boolean tag's cases are 0 and 1.
- Fields and arrays of size 0 are allowed, and are always equal. Fields may share a name.
- `layout.check()` refuses the same layouts as `Plan(layout)`, and `meaning.size()` gives the bytes that a field takes, or none if it's too large or too deep for any record.
