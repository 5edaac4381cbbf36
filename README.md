# tubemap

Marks plugged tubes on a hand-drawn text map of a condenser. SPEC.md has the brief.
