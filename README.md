# relic

Infers an old C compiler's alignment and packing rules from the sizes and offsets that it printed,
and proposes the next record to try on the machine.
