// Deals overlapping spans into the fewest parallel lanes, for calendars and timelines.

pub module
