// The office's old C module, which is in legacy/. legacy.c answers the ports.

import time { Date }

pub type Year = Int where 1 <= it <= 9999
pub type Kind = holiday | half_day

// A day on which the office doesn't keep its usual hours.
pub data Holiday { date: Date, kind: Kind }

// The holiday routine, which both methods use.
pub port Holidays {
  // Lists the holidays and half days of these years, in order.
  in_years(first: Year, last: Year) readonly -> List<Holiday>
}
