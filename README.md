# Coach

Teaches clerks inside a practice copy of their real entry program. SPEC.md has the brief.
