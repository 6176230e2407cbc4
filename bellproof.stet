// Expands a change ringing method and a conductor's calls into rows, and says whether they work.
