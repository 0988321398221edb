// Periods and phases, as all the searches use them.
import ../layouts { Period, Slot, Turn }
import ../readings { Interval }

// Every `period`th turn of a cycle, starting from `phase`.
pub data Turns { period: Period, phase: Turn }

pub fn Turns.of(slot: Slot) -> Turns { Turns { period: slot.period, phase: slot.phase } }

// A period that divides the cycle leaves the same gap across the cycle's end as anywhere else.
pub fn divisors(cycle: Period) -> List<Period> {
  var periods = List<Period>()
  for period in 1..=cycle {
    if cycle % period == 0 { periods.push(period) }
  }

  periods
}

pub fn longest_period(periods: [Period], interval: Interval) -> Period {
  periods.last_where(period => period <= interval) else panic("1 divides every cycle")
}
