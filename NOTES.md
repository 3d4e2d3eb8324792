# Notes

## Open questions about the spec

- Is an `#include` "outside every record" if it's in a record's declaration, but not between its
  braces, as in `struct s { … }`, an `#include` and then `;`? The file could hold an attribute, so
  relic leaves the record out. That goes from the record's keyword, or a word such as `typedef` just
  before it, up to the `;` or the initializer. An `#include` in the middle of a typedef that defines
  no record is passed over, though it could change that type.
- Should an extension that follows a variable leave out the record that's defined with it, as in
  `struct { … } tab[] __attribute__((unused)) = …`? It may only be about the variable, but it's in
  the record's declaration (rule 11), so relic leaves the record out.

## Rules that must always hold

1. Every surviving set of rules explains everything that we measured, exactly.
2. No set of rules that explains all our measurements is thrown away.
3. An afternoon is never wasted: a proposed record is laid out differently by at least two survivors.
4. A prediction is called certain, or a choice settled, only when all the survivors agree on it.
5. When our measurements contradict each other, we're shown which lines do, and nothing is concluded
   from them.
6. Under any set of rules, only a union's members share a place, and no member lies outside its
   record.
7. When the two pointer sizes differ, no pointer is ever laid out as the other kind.
8. Repeating a declaration changes no answer, apart from line numbers.
9. Each record in a header either gets exactly what `predict` gives for it written out plainly, or
   is named as left out. None is guessed at or silently dropped.
10. With `--inner`, every named member of every inner record has exactly one row for each path that
    leads to it, and the other rows keep the values that they have without it.
11. No record is laid out as if an `#include` or an extension in its declaration weren't there.
12. A header gives the same answers whether or not it's spelled with trigraphs.

## Other rules

- The family of rules is the one that README.md lists. "Settled" and "certain" always mean within
  it, and a compiler outside it shows up as a contradiction, if it shows up at all.
- The sizes of the basic types, and the number of bits in a char, are entered as facts and never
  inferred.
- A notebook needn't give every type's size, and the family comes from the sizes that it has. With
  only `sizeof int = 2`, a record of 3 chars whose size is 4 makes `sizeof struct { char a; }`
  certainly 2. Add `sizeof long = 4`, and it's 2 or 4.
- A bit field's offset is the char and the bit that change when it's set to 1 in a record of zeros.
- The record that "best separates" the survivors is the one that leaves fewest on average, if each
  is as likely as any other to be the real compiler.
- A type is taken to have one size and alignment, whether it's signed or unsigned.
- `long float` means `double`. An array with several dimensions is laid out as one long array, and
  an array's items are `sizeof` apart, even if records aren't padded.
- A char has at most 64 bits, and a basic type at most 32 chars. A record is refused if it might
  exceed 2^40 chars. These keep every count and position within 64 bits.
- A line ends with LF, CR LF or CR alone.
- Outside headers, numbers are decimal. One with a leading zero is refused, since C would read it as
  octal.
- Outside headers, a comment that ends with `/*/` has `/*` inside it, as that may be where the next
  comment was meant to begin. One that ends with `//*/`, as a row of slashes does, is accepted.
- A differing `sizeof word pointer` may be repeated below a record that has such a pointer, if it
  was also given above that record. So the printout from `start` can be added again.
- In a repeated declaration, `int a[2][3]` is the same as `int a[6]`, and any two pointers of one
  kind are the same. Two basic types or two records differ even if their sizes are equal.
- A bit field that may be called `signed`, `const` or `volatile` is refused after a comma too, as in
  `unsigned a:1, const:1;`.
- A measurement may be repeated. Two different values for it are a contradiction.
- One contradiction is reported at a time, on standard output in place of the command's report.
  Every line in it is needed, though a smaller one may exist. That holds whatever it costs, which
  can be minutes for a record with hundreds of members.
- If two integer types have the same size and alignment, no layout shows which is the bit-field
  unit, so both stay open.
- `next` proposes the same record each time for the same notebook and options. Its name is one that
  the notebook doesn't use. Of equally good finalists, it picks the one with least to type.
- A finalist that would take too much memory to score is dropped. If all are, `next` searches again
  with one member fewer.
- A percentage in a prediction is a share of the survivors, and not a probability.
- With `--inner`, offsets are added up under each survivor in turn. So a sum can be certain while
  its parts are open, and a sum that no survivor gives is never listed.
- A record that headers repeat is printed once. Records without tags are separate if they're in
  different records, or have different members, even when they're printed under one name.
- The message about a record that's left out gives its name without any `[0]`.
- A record with no tag and no name declared with it is left out.
- A record that's defined inside a function, a parameter list, an initializer or a length is named
  as left out.
- A pointer to a typedef name that has an extension leaves its record out.
- Defining `_Pragma` or an extension as a macro with parameters doesn't make it harmless.
- A pointer to an unknown type name, an enum or a function pointer leaves its record out, even on a
  machine with one kind of pointer.
- If headers give one tag or typedef name two meanings, neither is guessed at. The second record
  with that tag is left out, and so is any later record that holds that tag or uses that typedef
  name. A macro just takes its latest definition.
- `struct u *p` is no mistake if `union u` is only declared further down.
- Each header has to balance its own braces and conditionals.
- A line with only `#` does nothing, and words after `#else` or `#endif` are ignored.
- As with `predict`, a mistake in the headers is reported before the measurements are solved. If
  they contradict each other, no record is named as left out.
