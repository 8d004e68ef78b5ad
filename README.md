# Room for a Postscript

A puzzle about fitting afterthoughts into the margins of a letter. SPEC.md has the brief.
