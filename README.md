# makeroom
Finds a short chain of room changes that frees space for a new meeting. It's a library written in
Stet, for a booking service in Go. SPEC.md has the brief, and NOTES.md has the rules.
