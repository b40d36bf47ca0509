// The tuning that's being worked on.
import ../rules/retune
import ../rules/temperaments { Temperament }
import ../rules/wolf

pub var tuning = Temperament.meantone.tuning()

pub live wolf_seat = wolf.seat(@tuning)
pub live temperament = temperaments.recognize(@tuning)

pub fn choose(wanted: Temperament) { @tuning = retune.approach(@tuning, wanted) }
