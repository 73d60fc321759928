// Finds a short chain of room changes that frees space for a new meeting.
