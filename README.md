# Fire claim

Estimates what a household contents policy will pay after a fire. SPEC.md has the brief, and
NOTES.md has the rules.
