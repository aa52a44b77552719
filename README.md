# attention

Chooses which few of many drifting items to visit each round. SPEC.md says what it will do.
