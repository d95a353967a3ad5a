// Compiles weather-based insurance terms, and works out what an event pays a member.
