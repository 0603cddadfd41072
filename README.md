# reach

Estimates how many distinct keys were seen once, twice or many times. SPEC.md has the brief.
