# The office is shut on any day that isn't listed.
mon-thu 09:00-17:30 lunch 12:30-13:30
fri     09:00-16:00 lunch 12:30-13:00

# When it closes on 24 and 31 December.
half-days 12:00
