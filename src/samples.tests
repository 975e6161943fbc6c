// Values that several modules' tests share.

import ./minutes { Minute }
import ./office { Office }

pub const office_text = """
  mon-thu 09:00-17:30 lunch 12:30-13:30
  fri     09:00-16:00 lunch 12:30-13:00
  half-days 12:00
  """

pub fn office_of(text: Str) -> Office {
  office.parse(text) catch _ { panic("bad sample office") }
}

pub fn at(text: Str) -> Minute { minutes.parse_start(text) else panic("bad sample time") }
