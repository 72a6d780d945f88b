# Who Sees Which Royalties

An HTTP service that shows each owner of a song, and their managers and auditors, only their own
portion of its royalty lines. SPEC.md is the brief, and NOTES.md has the rules.
