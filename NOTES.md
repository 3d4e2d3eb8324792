# Notes

## Open questions about the spec

- **Which family of rules?** The spec names alignment, trailing padding and bit fields, but no
  candidates. README.md lists the ones that were chosen. "Settled" and "certain" always mean within
  that family, and a compiler outside it shows up as a contradiction, if it shows up at all.
- **Are the sizes of the basic types inferred?** No. One program prints them all, so they're entered
  as facts, along with the number of bits in a char.
- **What's the offset of a bit field?** C has no way to ask. We take it to be the char and the bit
  that change when the field is set to 1 in a record of zeros.
- **What does "best separate" mean?** We take it to be the fewest survivors left on average, if each
  is as likely as any other to be the real compiler.

## Rules that must always hold

1. Every surviving set of rules explains everything that we measured, exactly.
2. No set of rules that explains all our measurements is thrown away.
3. An afternoon is never wasted: a proposed record is laid out differently by at least two survivors.
4. A prediction is called certain, or a choice settled, only when all the survivors agree on it.
5. When our measurements contradict each other, we're shown which lines do, and nothing is concluded
   from them.
6. No set of rules puts two members in the same place, or a member outside its record.
