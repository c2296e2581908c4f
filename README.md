# crimp-mailer

Reads a day's harness continuity results. SPEC.md says what it's for.
