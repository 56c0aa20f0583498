# Notes

## Rules that must always hold
1. Two records are equal exactly when all their fields have the same values. Padding, unused union space, text after a terminator, a padded text's trailing spaces and the spelling of a zero never matter.
2. Records that compare equal hash alike, whatever their unused bytes contain.
3. Records are ordered exactly as if their fields were compared one by one, in declared order, and the order is safe to sort by.
4. Fields are merged into a raw comparison only when that can't change the answer.
5. Comparing or hashing never allocates.
6. Whatever bytes a record holds, even in a count, comparing or hashing it gives an answer, and reads nothing outside it. A layout that would break this is refused when its plan is built.
7. What lies in a counted field's slot that isn't live never changes equality, order or the hash, unless the count or another field covers those bytes.
8. In a padded text, a name that's filled out with spaces equals the same name ended by a zero byte, whatever follows that byte. In a plain text, trailing spaces count.
9. An error's path leads to the field at fault, whether or not the fields have names.
10. Two plans that order some pair of records differently never have the same listing.

## Other rules
- Every NaN equals every other, and comes after infinity. To compare a float by its bits, describe it as an integer.
- A union has to say what its unlisted tags mean, in its `otherwise` fields. There's no default.
- Fields may overlap, and each is compared in its turn.
- A layout nests 1,000 levels at most. A counted field is one level, for its count as well as its element. A deeper layout is blamed on the outermost field that holds those levels.
- The hash is fast and seeded, and isn't cryptographic. The seed is 0 unless the caller passes another. Records that are chosen without knowing the seed spread as any others do, even if whoever chose them has read the package.
- A padded text ends where a text does, and is compared as that text without the spaces (hex 20) at its end. No other byte is ignored, and nor is a space at the start or in the middle.
- A padded text's trailing spaces are dropped before it's ordered, so "a " comes before "a\t", as "a" does.
- A padded text is allowed and refused wherever a text is, so it can't be a tag or a count. A big-endian meaning around it changes nothing. A plan's listing calls it "padded text".
- A counted field's length is its count, or its capacity less its count if that gives the free slots. Its first that many elements are live: all of them if the length is above the capacity, and none if it's below zero.
- Counted fields are ordered as words in a dictionary are. The first live element that differs decides, and otherwise the smaller length comes first. That's the true length, so different counts are never equal, even if the capacity or the element's size is zero.
- Planning takes no longer for a larger capacity. The time to compare or hash grows with a counted field's live bytes and not its capacity, even inside an array or another counted field.
- Unused room of any kind, padding included, costs no more time in an array or in a counted field's live elements than in separate fields, but for a small, fixed cost for each element.
- A plan's listing shows a counted field's count, its capacity and its element's steps. With a capacity of zero there's no element, and so no steps.
- A counted field is refused if its count isn't an integer or a bit field, if its count or its full capacity sticks out of its size, or if its count or its element would be refused anywhere else. That holds at a capacity of zero too, where the first element's offset still can't be past the size. A fault in the count is blamed on the count, and one in the capacity or the element on the counted field. A counted field can't be a tag.
- A layout is refused if a field sticks out of its record or union, a number has a size that can't be read, a bit field is empty or sticks out of its integer, a tag isn't an integer or a boolean, or a case's tag is repeated or is one that the tag field can't hold.
- No array may be larger than the largest record, 2^56 bytes, even as the element of an empty array or of a counted field with no capacity.
- A union's cases are ordered by their tags' values, and not by the order in which they're listed. A boolean tag's cases are 0 and 1.
- Fields and arrays of size 0 are allowed, and are always equal. Fields may share a name.
- `layout.check()` refuses the same layouts as `Plan(layout)`, and `meaning.size()` gives the bytes that a field takes, or none if it's too large or too deep for any record.
