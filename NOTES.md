# Notes

## Rules that must always hold

"Set of rules" always means one in the family that README.md lists. Comments cite these by number.

1. Every surviving set of rules explains everything that we measured, exactly.
2. No set of rules that explains all our measurements is thrown away.
3. An afternoon is never wasted: a proposed record is laid out differently by at least two survivors.
4. A prediction is called certain, or a choice settled, only when all the survivors agree on it.
5. When our measurements contradict each other, we're shown which lines do, and nothing is concluded
   from them.
6. Under any set of rules, only a union's members share a place, and no member lies outside its
   record.
7. When the notebook gives two pointer sizes that differ, no pointer is ever laid out as the other
   kind. If it has no `sizeof word pointer`, all pointers are one kind, whatever the machine does.
8. Repeating a declaration changes no answer, apart from line numbers, and a record that headers
   repeat is printed once. The exception is a record that's left out: it's named each time, and a
   record without a tag inside it is printed each time.
9. Each record in a header either gets exactly what `predict` gives for it written out plainly, or
   is named as left out. None is guessed at, silently dropped, or laid out as if an `#include` or an
   extension in its declaration weren't there. The exceptions are those that README.md lists under
   "What can mislead in a header", where a header is misread or a record is dropped with no warning.
10. With `--inner`, every named member of every inner record has exactly one row for each path that
    leads to it, and the other rows keep the values that they have without it.
11. A header gives the same answers whether or not it's spelled with trigraphs.

## Other rules

Types and sizes:
- A type is taken to have one size and alignment, whether it's signed or unsigned. `long float`
  means `double`.
- An array with several dimensions is laid out as one long array, and an array's items are `sizeof`
  apart, even if records aren't padded.
- A char has at most 64 bits, and a basic type at most 32 chars. A record is refused if it might
  exceed 2^40 chars. These keep every count and position within 64 bits.
- In a repeated declaration, `int a[2][3]` is the same as `int a[6]`, and any two pointers of one
  kind are the same. Two basic types or two records differ even if their sizes are equal.
- `struct u *p` is no mistake if `union u` is only declared further down.

Reading:
- A line ends with LF, CR LF or CR alone.
- Outside headers, numbers are decimal. One with a leading zero is refused, since C would read it as
  octal.
- Outside headers, a comment that ends with `/*/` has `/*` inside it, as that may be where the next
  comment was meant to begin. One that ends with `//*/`, as a row of slashes does, is accepted.
- A differing `sizeof word pointer` may be repeated below a record that has such a pointer, if it
  was also given above that record. So the printout from `start` can be added again.
- A bit field that may be called `signed`, `const` or `volatile` is refused after a comma too, as in
  `unsigned a:1, const:1;`.

Conclusions:
- A measurement may be repeated. Two different values for it are a contradiction.
- One contradiction is reported at a time, on standard output in place of the command's report, and
  `header` then names no record as left out. One with fewer lines may exist, but no line is blamed
  needlessly, even if finding that out takes minutes.
- A mistake in a header, or in what `predict` is given, is reported before the measurements are
  solved.
- If two integer types have the same size and alignment, no layout shows which is the bit-field
  unit, so both stay open.
- Every survivor counts the same, both in the average that `next` goes by and in a prediction's
  percentages. Those are shares of the survivors, and not probabilities.
- With `--inner`, a sum can be certain while its parts are open.
- `next` proposes the same record each time for the same notebook and options. Its name is one that
  the notebook doesn't use. Of equally good finalists, it picks the one with least to type.
- A finalist that would take too much memory to score is dropped. If all are, `next` searches again
  with one member fewer.

Headers:
- Records without tags aren't repeats if they're in different records, or have different members,
  even when they're printed under one name.
- A record is left out if it has no tag and no name is declared with it, or if it's defined inside a
  parameter list, an initializer or a length. README.md has an exception for old-style parameters.
- A pointer to an unknown type name, an enum, a function pointer or a typedef name that has an
  extension leaves its record out, even on a machine with one kind of pointer.
- Defining `_Pragma` or an extension as a macro with parameters doesn't make it harmless.
- If headers give one tag or typedef name two meanings, neither is guessed at. The second record
  with that tag is left out, and so is any later record that holds that tag or uses that typedef
  name. README.md has an exception for a typedef with an unknown word. A macro just takes its latest
  definition.
- A line with only `#` does nothing, and words after `#else` or `#endif` are ignored.
