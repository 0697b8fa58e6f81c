# Poison Message Finder

A TCP batch queue that finds which messages crash its workers. SPEC.md has the brief.
