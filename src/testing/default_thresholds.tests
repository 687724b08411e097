// The thresholds that the command uses without --slow and --free.
import ../regions { Thresholds }
import ../sensors { kmh }

pub const usual = Thresholds { slow: 40 * kmh, free: 80 * kmh }
