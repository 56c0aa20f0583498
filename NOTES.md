# Notes

## Rules that must always hold
1. Two records are equal exactly when all their fields have the same values. Padding, unused union space, a counted field's slots that aren't live, text after a terminator, a padded text's trailing spaces and the spelling of a zero never change equality, order or the hash, unless another field, a tag or a count covers those bytes. In a plain text, trailing spaces count.
2. Records that compare equal hash alike.
3. Records are ordered exactly as if their fields were compared one by one, in declared order, and the order is safe to sort by. Fields are merged into a raw comparison only when that can't change an answer.
4. Comparing or hashing never allocates.
5. Whatever bytes a record holds, even in a count, comparing or hashing it gives an answer, and reads nothing outside it. A layout that would break this is refused when its plan is built.
6. An error's path leads to the field at fault, whether or not the fields have names.
7. Two plans that order some pair of records differently never have the same listing.

## Other rules
- A layout is refused if a field sticks out of its record or union, a number has a size that can't be read, a bit field is empty or sticks out of its integer, a tag isn't an integer or a boolean, or a case's tag is repeated or is one that the tag field can't hold. A boolean tag holds 0 and 1.
- A counted field is refused if its count sticks out of its size, or if its count or its element would be refused anywhere else. That holds at a capacity of zero too, where the first element's offset still can't be past the size. A fault in the count is blamed on the count, and one in the capacity or the element on the counted field.
- No array may be larger than the largest record, 2^56 bytes, even as the element of an empty array or of a counted field with no capacity.
- A counted field is one level of nesting, for its count as well as its element. A layout that's too deep is blamed on the outermost field that holds those levels.
- A union has to say what its unlisted tags mean, in its `otherwise` fields. There's no default.
- Fields and arrays of size 0 are allowed, and are always equal. Fields may share a name.
- Records that are chosen without knowing the hash's seed spread as any others do, even if whoever chose them has read the package.
- A listing calls a padded text "padded text". For a counted field, it shows the count, the capacity and the element's steps. With a capacity of zero there's no element, and so no steps.
