// The names of members and characters.
