// The game that's being played.
import ./rules/village { Village }

pub var village = Village(:combe)
