// Draws a morning's meetings four times: as planned, with one added, on a narrow screen, and in one
// lane with a priority. Then draws an afternoon, before and after a meeting is canceled.

import spanlanes { Item, Layout, OverflowGroup }

const columns = 60
const minutes_per_row = 15

type Meeting { title: Text, when: Item }

fn meeting(title: Str, hour: Int, minute: Int, length: Int) -> Meeting {
  start = hour * 60 + minute
  Meeting { title, when: Item { start, end: start + length } }
}

// Lays the meetings out, and has each one remember its lane for the next time.
fn lay_out(edit meetings: [Meeting], max_lanes: Int? = none) -> Layout {
  layout = spanlanes.arrange(meetings.map(meeting => meeting.when), max_lanes: max_lanes)
  for index, placement in layout.placements { meetings[index].when.old_lane = placement?.lane }
  layout
}

fn clock(time: Int) -> Text { "{(time / 60).zero_pad(2)}:{(time % 60).zero_pad(2)}" }

fn draw_marker(meetings: [Meeting], group: OverflowGroup) -> Text {
  titles = group.items.map(index => meetings[index].title)
  "+{group.items.size} more until {clock(group.end)}: {titles.join(", ")}"
}

// A group's marker goes beside the row in which it starts.
fn draw_row(meetings: [Meeting], layout: Layout, time: Int) -> Text {
  var row = List.filled(columns, u8(' '))
  for index, meeting in meetings {
    placed = layout.placements[index] else continue
    if not (meeting.when.start <= time < meeting.when.end) { continue }

    left = columns * (placed.lane - placed.room_below) / placed.width
    right = columns * (placed.lane + 1 + placed.room) / placed.width - 1
    inside = right - left - 2
    cell = if time == meeting.when.start {
      "+{" {meeting.title} ".pad_end(inside, '-').first_bytes(inside)}+"
    } else if time + minutes_per_row >= meeting.when.end {
      "|{"_".repeat(inside)}|"
    } else {
      "|{" ".repeat(inside)}|"
    }

    row[left..right].copy_from(cell.bytes)
  }

  markers = layout.overflow_groups
    .filter(group => time <= group.start < time + minutes_per_row)
    .map(group => draw_marker(meetings, group))

  "{clock(time)} {row.utf8_lossy()}{markers.join("  ")}".trim_end()
}

fn draw(heading: Str, meetings: [Meeting], layout: Layout) {
  Console.print(heading)
  for cluster in layout.clusters {
    for time in cluster.start..cluster.end by minutes_per_row {
      Console.print(draw_row(meetings, layout, time))
    }
  }

  Console.print("")
}

fn main() {
  var meetings: List<Meeting> = [
    meeting("Workshop", 9, 0, 135),
    meeting("Standup", 9, 0, 30),
    meeting("Dentist", 9, 15, 45),
    meeting("Review", 10, 15, 60),
    meeting("Lunch", 11, 15, 45),
  ]

  planned = lay_out(edit meetings)
  draw("As planned", meetings, planned)

  meetings.push(meeting("Call", 8, 45, 45))
  with_call = lay_out(edit meetings)
  draw("With an early call, the others keep their lanes", meetings, with_call)

  narrow = lay_out(edit meetings, max_lanes: 3)
  draw("With only three lanes", meetings, narrow)

  meetings[0].when.priority = 1
  single = lay_out(edit meetings, max_lanes: 1)
  draw("With one lane, when the workshop matters most", meetings, single)

  var afternoon: List<Meeting> = [
    meeting("Training", 13, 0, 90),
    meeting("Interview", 13, 0, 30),
    meeting("Support", 13, 0, 30),
    meeting("Planning", 13, 45, 45),
    meeting("Quarterly budget review", 14, 0, 30),
  ]

  busy = lay_out(edit afternoon)
  draw("A busy afternoon", afternoon, busy)

  afternoon.retain(meeting => meeting.title != "Planning")
  canceled = lay_out(edit afternoon)
  draw("With planning canceled, the review keeps its lane and widens left", afternoon, canceled)
}
