# linecut

Rounds the lines of a paraglider to lengths that can be cut, keeping every attachment point within its tolerance.
