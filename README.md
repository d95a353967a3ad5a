# Typhoon Payout Triggers

A library for a Go service. It compiles weather-based insurance terms, and works out what a storm
or a spell of rain pays a market vendor. SPEC.md is the brief, and NOTES.md has the rules.
