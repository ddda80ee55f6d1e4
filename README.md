# alias_table
A frozen table for repeated weighted choices, with probabilities that are exactly proportional to whole-number weights. SPEC.md describes it.
