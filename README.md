# Before Opening the Box

A particle hunting game for the terminal. SPEC.md describes it.

    stet run
