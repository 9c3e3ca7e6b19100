# Mend the Moon's Reflection

A puzzle about canceling ripples on a garden pond, written in Stet. SPEC.md has the brief.
