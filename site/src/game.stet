// The season that's being played.
import ./rules/grid { Heading }
import ./rules/season { Season }

pub var season = Season(:crescent)

pub fn drive(heading: Heading) -> Bool { @season.drive(heading) }
pub fn slide() { @season.slide() }
