import time { Date }
import ./allowance { Allowance, Count }
import ./calendar { Direction }
import ./duties { Duty, Trigger }

pub fn day(text: Str) -> Date { Date.parse(text) else panic("a test has a mistyped date") }

// A duty of Ann's in the first clause, which allows some working days.
pub fn duty(trigger: Trigger, count: Count = 1, direction: Direction = :after) -> Duty {
  allowance = Allowance { count, unit: :working_days, direction }
  Duty { party: "Ann", action: "Pay", trigger, allowance, clause: 0 }
}
