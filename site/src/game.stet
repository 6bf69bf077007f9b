// The season that's being played.
import ./rules/season { Season }

pub var season = Season(:crescent)
