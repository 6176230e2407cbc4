# bellproof

A library for C programs that proves change ringing compositions. SPEC.md says what it's for.
