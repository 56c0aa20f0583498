# recordplan
recordplan is a Stet package that tests binary records for equality, orders them and hashes them, where they lie in their buffers. It's for authors of runtimes, databases and other code that sorts such records or keeps them in hash tables.

Comparing raw bytes gives wrong answers when a record has padding, unused union space, text after a terminator or a negative zero. So you describe the record's layout once, and get a *plan*. The plan gives the same answers as comparing the fields one by one, but it uses wide reads wherever they're safe, and it never allocates.

## Getting started
Run `stet add PATH_TO_THIS_FOLDER my/recordplan` in your project. Then put this in its src/main.stet, and run `stet run src/main.stet`. The comments at the end show what it prints.

```stet
import my/recordplan { Field, Layout, Plan }

fn main() {
  // struct { uint16_t id; float level; char name[4]; }
  plan = Plan(Layout {
    size: 12,
    fields: [
      Field("id", 0, :unsigned(2)),
      Field("level", 4, :float(4)),
      Field("name", 8, :text(4)),
    ],
  })

  // These differ in their padding, in the sign of a zero, and after the name's terminator.
  a: List<u8> = [7, 0, 0xaa, 0xaa, 0, 0, 0, 0x00, 'h', 'i', 0, 'x']
  b: List<u8> = [7, 0, 0xbb, 0xbb, 0, 0, 0, 0x80, 'h', 'i', 0, 'y']
  Console.print("{plan.equal(a, b)}")  // true
  Console.print("{plan.compare(a, b)}")  // equal
  Console.print("{plan.hash(a) == plan.hash(b)}")  // true
}
```

Pass a record as a slice that starts with it, such as `buffer[i * plan.record_size..]`. It needs no alignment. For a larger example, demo/main.stet sorts a buffer of tagged unions and finds its duplicates. Run it from this folder with `stet run demo/main.stet`.

## What's proved, and what's only tested
src/model.stet says what the right answer is. This *model* compares two records field by field, a byte at a time, and calls none of the package's code. To check the lists below, read the model, the claims that tie a plan to it in src/plan.stet, and the laws in proved.stet. The claim about `layout.check()` is in src/layout.stet.

These are proved for every layout, and for anything that its records hold:
- `compare` gives the model's order, and `equal` is true exactly when every field is equal. So no merging of fields changes an answer.
- Records that are equal hash alike, with any seed.
- The order is safe to sort by: it never runs in a circle, and swapping two records reverses it.
- Two records with the same bytes in each field are equal, whatever lies between those fields or after them.
- These never change equality, order or the hash, at any depth: padding, unused union space, a counted field's slots that aren't live, text after a terminator, a padded text's trailing spaces and the sign of a zero. Such bytes do count if another field, a tag or a count overlaps them.
- Integers, bit fields, booleans and floats are ordered by their values, at every size and position and in both byte orders. NaNs are equal, and come last. Floats of 4 and 8 bytes are proved against Stet's own `<`, and those of 2 bytes against IEEE 754's formula.
- Given slices that are long enough, `equal`, `compare` and `hash` end, and don't panic, whatever a count holds. They read nothing outside the slices, and their answers don't depend on what follows a record. The compiler also checks that they never allocate, in this package's own native build.
- `Plan(layout)` ends and doesn't panic. It gives a plan for every layout that the model calls valid, and a `LayoutError` for every other, including any that nests more than 1,000 levels deep. `layout.check()` refuses the same ones.

These are proved for a record that's just one padded text, of any size. Inside a larger record, the model compares a padded text in the same way.
- A name that's filled out with spaces equals the same name ended by a zero byte, whatever follows that byte, and hashes alike.
- Equal names differ only in their trailing spaces and in what follows a terminator.
- Unequal names come in their order as plain texts, unless they first differ where one has a trailing space and the other has a byte from hex 01 to 1f, such as a tab.

The proofs have these limits:
- They don't rule out running out of stack, or out of memory while planning. Nor do they say how long anything takes.
- No claim says that the bytes after a record aren't even read. That holds because each method in src/plan.stet begins by cutting its slices to the record's size.
- They're about the source, and take the compiler and std's claims as given.
- `stet add` warns that this package could panic or loop forever, because it doesn't read the claims. They rule that out, except for a slice that's too short or a stack that's too small. `stet prove deps` proves them in your project.

These are only tested:
- The model is what this page describes. Plans are also checked against tests/plain.stet, which shares no code with the model, on random layouts and on extreme sizes and values.
- The processor's vector instructions give the same answers. test/vectors.sh runs 140,000 random layouts through builds with and without AVX-512. On a processor that lacks it, both use the narrower vectors.
- A native build needs at most 2 MiB of stack for any layout. test/stack.sh tries each way to nest, at the limit and far past it. It also tries 500 levels as JavaScript and as Wasm, on the default stack.
- Hashes spread well, even for records that are chosen to collide without knowing the seed. A hash that was always 0 would meet the claims. The best such choice that's known is two records that differ in every bit of one word, which share a hash for about one seed in 100 million.
- Ordinary records are compared in vectors, and fields are merged where they can be. A plan that did neither would be right, but slow.
- Unused bytes add little time, wherever they lie. test/unused.sh times each kind of them inside arrays, counted fields and unions, against separate fields. It also tries a few live elements among 16 million slots.
- A `LayoutError` names the right field and problem. src/layout.tests plants faults in random layouts, with and without names.
- `describe` writes what this page says, and plans with different orders have different listings. tests/listing.tests reads random plans' listings back, and orders records by them.

One thing is checked at run time. A slice that's shorter than the record is a panic.

## Calls
| Call | What it does |
|-|-|
| `Plan(layout)` | Builds a plan, or fails with a `LayoutError` that names the field at fault. |
| `plan.equal(a, b)` | Says whether every field has the same value. |
| `plan.compare(a, b)` | Returns `:less`, `:equal` or `:greater`. The first field in declared order that differs decides. |
| `plan.hash(record, seed = 0)` | Returns a u64 that's the same for equal records. |
| `plan.describe()` | Lists the plan's steps, so that you can see what was merged. See Listings, below. |
| `layout.check()` | Fails as `Plan(layout)` would, without building a plan. |
| `meaning.size()` | Returns the bytes that a field takes, or none if it's too large or too deep for any record. |

An error's path has the names that lead to the field at fault, as in `shape.radius`. A name may be empty. The path then has `#` and the field's place in its list, counting from 0, as in `shape.#1`. In a union, that's its case's list or `otherwise`. An unnamed tag is `#tag`, and an unnamed count is `#count`.

The hash is for tables in memory, and may change between versions. Anyone who knows the seed can choose records that collide, so pass a random one if records come from strangers. That's only a hurdle, since the hash isn't cryptographic.

## Meanings
Each field has a *meaning*, which says how its bytes are compared. Sizes and offsets are in bytes, and an offset counts from the start of the record, union or counted field that lists the field. Fields may be listed in any order, and may overlap.

| Meaning | How it's compared |
|-|-|
| `:unsigned(size)`, `:signed(size)` | As an integer of 1 to 8 bytes. |
| `:unsigned_bits(bits)`, `:signed_bits(bits)` | As a bit field. `Bits { size: 2, low: 3, count: 5 }` is bits 3 to 7 of a two-byte integer. |
| `:boolean(size)` | Zero is false. Anything else is true, and comes after it. |
| `:float(size)` | As an IEEE 754 float of 2, 4 or 8 bytes. -0 equals 0. All NaNs are equal, and come after infinity. |
| `:bytes(size)` | Byte by byte. |
| `:text(size)` | Byte by byte, up to the first zero byte or the end of the field. |
| `:padded_text(size)` | As a text, but without the spaces at its end. See below. |
| `:array(count, element)` | Element by element. For a gap between elements, use a record with padding. |
| `:record(layout)` | Field by field. |
| `:union(Union { size, tag, cases, otherwise })` | By the tag's value, and then by the fields of its `Case`. The tag is an integer, a bit field or a boolean. A tag with no case uses the `otherwise` fields, and `[]` there means that only the tag counts. |
| `:counted(Counted { … })` | By its live elements, and then by its length, as words in a dictionary are. See below. |
| `:big_endian(meaning)` | The same, with every number inside it big-endian. Numbers are otherwise little-endian. |

### Padded texts
A padded text is for a name that one writer fills out with spaces and another ends with a zero byte. In a `:padded_text(4)`, the bytes `61 62 20 20`, `61 62 00 ff` and `61 62 20 00` are all "ab". It can go wherever a text can.

- It ends where a text does, and then its trailing spaces are dropped. One that holds only spaces equals the empty one.
- Only the space, hex 20, is ignored. Spaces at the start or in the middle count like any other byte.
- Unequal ones come in their order as plain texts, with one exception. If they first differ where one has a trailing space and the other has a byte from hex 01 to 1f, the one with the space comes first. So "a " comes before "a\t", as "a" does. Otherwise "a\t" would lie between two equal names, and sorting would go wrong.

### Counted fields
A counted field is a short string or an inline list: a count beside some slots for elements, with stale bytes in the unused slots.

```stet
import my/recordplan { Counted, Field, Layout, Plan }

fn main() {
  // struct { uint8_t length; char bytes[4]; }
  string = Counted {
    size: 5,
    count: Field("length", 0, :unsigned(1)),
    counts: :used,
    elements_offset: 1,
    capacity: 4,
    element: :unsigned(1),
  }

  plan = Plan(Layout { size: 5, fields: [Field("name", 0, :counted(string))] })
  Console.print("{plan.equal([2, 'a', 'b', 0xff, 0xff], [2, 'a', 'b', 0, 0x11])}")  // true
  Console.print("{plan.compare([2, 'a', 'a', 0, 0], [1, 'b', 0, 0, 0])}")  // less
}
```

- The count is a signed or unsigned integer or bit field, in either byte order. It may lie before the elements or after them, or overlap them. The element may be any meaning, and there's no gap between elements.
- The *length* is the count, or with `counts: :free` the capacity less the count. The *live* elements are the first that many.
- The first live element that differs decides. If either record runs out first, or both do, the smaller length comes first.
- A damaged record still gets an answer. A length above the capacity makes every element live, and one below zero makes none live. The true lengths are still compared, so different counts are never equal.
- The capacity and the element's size may be zero, and the capacity may be more than the count can hold.
- A count of any other kind is refused as `:unsuitable_count`, and a capacity that sticks out of the size as `:capacity_does_not_fit`. A counted field can't be a tag.

## Limits
Pointers aren't followed. Arrays, records, unions, counted fields and `:big_endian`s may nest 1,000 levels deep in all, and a deeper layout is refused as `:too_deep`. Planning takes about 1 KB of stack for each level, and in a layout of nested unions its time grows with the depth times the count of fields.

**JavaScript and Wasm builds need a larger stack than they get by default** to reach that limit. On its engine's default stack, such a build can stop with "The recursion is too deep", either in `Plan(layout)` or in a later call on a plan that it accepted. In node 22, 500 levels of every kind worked in both builds with the default stack, and 700 didn't always. With 2 MiB (`node --stack-size=2048`), a JavaScript build worked at 1,000 levels. Other engines and workers may have less stack than node. A native program gets enough by default, and a native thread or library needs its caller to leave it 2 MiB.

## Listings
`plan.describe()` lists the steps for equality and hashing, and then those for ordering. They're the general steps that Speed describes, so a listing doesn't show what's run in vectors. Two plans that order some pair of records differently never have the same listing.

A number is listed by its kind (`u`, `i`, `f` or `bool`), its bits and its first byte, as in `i16 at 4`, or `i16be at 4` if it's big-endian. Inside an `each`, offsets count from the start of an element.

A bit field is listed as some bits of the unsigned integer that's made by just the bytes it touches, whether it's a field, a tag or a count. Bit 0 is the least significant, and both ends are included. One that takes only whole bytes is listed as the integer that it is.

| A bit field at offset 0 | Its listing |
|-|-|
| Bits 5 to 7 of a byte | `u3 in bits 5 to 7 of u8 at 0` |
| Bits 6 to 9 of a two-byte integer | `u4 in bits 6 to 9 of u16 at 0` |
| The same, big-endian | `u4 in bits 6 to 9 of u16be at 0` |
| Bits 9 to 10 of a four-byte integer, signed | `i2 in bits 1 to 2 of u8 at 1` |
| Bits 8 to 23 of a four-byte integer | `u16 at 1` |

## Speed
A plan has *general steps*, which can run any layout. Where it can, it also has a *route*, which loads up to 64 bytes into a vector and compares all their fields at once, with no branch on a tag, a text's length or which field differs. A large record gets a route for each part that can have one. The answers are the same either way.

These are left to the general steps:
- Fields that take part of a byte, booleans wider than a byte, big-endian floats, and bytes, texts or array elements that spread over more than 64 bytes.
- A union that holds another union or a long array, or whose tags are negative, sparse, over 255 or big-endian in several bytes.
- Padded texts and counted fields, and the unions and arrays that hold them.
- Most fields that are declared out of address order, unless they're integers in the record's first 16 bytes. A tag may follow its payload.
- Hashing a record that holds a NaN, an infinity or a float near its type's limit, and a comparison that such a float decides.

Unused bytes cost no more in an array or a counted field than in separate fields, but for a small, fixed time for each element. That goes for padding, for what follows a terminator and for a union's other cases, at any depth. A counted field's time grows with its live bytes, even inside an array or another counted field, and its capacity adds nothing to that or to planning.

The general steps use wide reads to pass over elements whose bytes are the same, but only if an element can't have many unused bytes. That's decided from the layout, and not from what a record holds. So **a large union is compared an element at a time, whichever case is in use.** A union is large if it has about 256 bytes more than its smallest case uses. The same goes for a text of more than 256 bytes, even a full one, for a record with much padding, and for any element that holds a counted field.

These are nanoseconds for one record, from one run of bench/main.stet on a shared machine with AVX-512. That machine is sometimes twice as fast, so compare the rows with one another. The records are in cache and are equal, so every field is visited. "Plain" walks the layout and decodes each field a byte at a time.

| Record | equal | compare | hash | plain |
|-|-:|-:|-:|-:|
| 8 integers in 32 bytes | 5 | 6 | 6 | 180 |
| An id, two floats and a text | 6 | 9 | 13 | 98 |
| A union with unpredictable tags | 8 | 11 | 11 | 67 |
| The same, tagged by a bit field | 33 | 28 | 32 | 82 |
| A name of 0 to 20 letters, as a text of 24 bytes | 6 | 10 | 10 | 17 |
| The same, as a padded text | 32 | 33 | 37 | 40 |
| A counted string of 0 to 15 bytes | 32 | 35 | 33 | 130 |
| 3 live bytes in 1,000,000 slots | 20 | 29 | 19 | 69 |
| An array of 1,000 integers | 100 | 100 | 380 | 24,000 |
| 1,000 live integers in a counted field | 200 | 220 | 480 | 28,000 |
| An array of 1,000 floats | 120 | 120 | 700 | 20,000 |
| The same, with NaNs | 290 | 280 | 8,200 | 20,000 |
| 1,000 live floats in a counted field | 190 | 200 | 7,200 | 22,000 |
| An array of 64 unions of 200 bytes | 410 | 380 | 7,100 | 52,000 |
| An array of 64 unions of 264 bytes | 9,100 | 4,700 | 9,200 | 68,000 |

Each pair of arrays of unions is an exact copy, with every union in its large case of 24 or 32 floats.

## Where things are
| Path | What's there |
|-|-|
| recordplan.stet | It has the names that you can import. |
| src/ | This is the code that runs, with its claims. Start at plan.stet. A layout is checked in layout.stet, and flattened into pieces in flattening.stet. The general steps are in equality.stet, ordering.stet and hashing.stet, and route.stet chooses a route. |
| src/model.stet, proved.stet | These say what's proved, so you have to trust that they say the right thing. Neither runs. |
| src/proofs/ | It has lemmas and the terms that they use. Nothing in it runs, and the prover checks all of it. |
| proofs/found/ | The prover saves its long searches here. |
| recordplan.tests, src/*.tests | The first tests the basics of calling a plan, and each of the others tests the module beside it. Refused layouts are in src/layout.tests, and chosen collisions are in src/mixing.tests. |
| tests/ | It has the tests of whole plans, with a file for each subject, and `stet test` runs them. The tests' helpers are here too, and so are the programs that the scripts build. |
| test/ | It has scripts, which only `stet test --scripts` runs. They try what needs a real build: vector instructions, the stack, timings and the largest records. |
| bench/ | main.stet times single calls, and load.stet times a hash table and a sort. Build them with `stet build`, since `stet run` doesn't optimize. |
| demo/ | It has the larger example. |
| NOTES.md | It has the rules that must always hold, and those that this page doesn't give. |

Before you commit a change, run `stet prove --thorough`, and then `stet test --thorough --scripts`.
