# Voices for a Serial

An HTTP service that splits serial fiction into recording jobs for voice actors. SPEC.md is the
brief, and NOTES.md has the rules.
