# Schools for a Growing Town

A planning game for a school district's building committee, as an HTTP service. SPEC.md has the brief.
