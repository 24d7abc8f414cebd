// Values that several modules' tests use.
import ./decibels { Level }
import ./dose { Criterion }
import ./exposure { ShiftMinute }
import ./minutes { Minute }
import ./names { Name }

// The limits and exchange rates that these two agencies publish.
pub const niosh = Criterion { limit: 850, exchange_rate: 30 }
pub const osha = Criterion { limit: 900, exchange_rate: 50 }

// This gives the largest doses.
pub const harshest = Criterion { limit: 600, exchange_rate: 20 }

// Some minutes in one area, with every second heard at that level, or none heard.
pub fn stay(area: Name, minutes: Size, level: Level?) -> List<ShiftMinute> {
  List.filled(minutes, ShiftMinute { area, heard: Minute { levels: [level; 60] } })
}
