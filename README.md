# spanlanes
A Stet package that deals overlapping spans into the fewest parallel lanes, for calendars and timelines.
