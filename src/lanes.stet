// Draws a day as a chart, with time running to the right and a lane for each stylist.
import time { Date }
import extra/tui { Color, Frame, Style }
import ./appointment { Appointment, StylistId }
import ./clock { Minute, Now, Span, minutes_per_day, time_text }
import ./day { Day }
import ./floor { Floor }
import ./lunch { Lunch }
import ./salon { Salon }
import ./service { Place }

pub const legend = "█ work  ≈ at a basin  ░ waiting  ▒ lunch  · free"

const label_columns = 11
const dim = Style { dim: true }
const bar_colors: [Color; 3] = [:cyan, :magenta, :green]

// A point on the chart. It selects the appointment that starts there, of which there's at most one.
pub data Cursor { stylist: StylistId, minute: Minute }

pub fn Cursor.on(appointment: Appointment) -> Cursor {
  Cursor { stylist: appointment.stylist, minute: appointment.start() }
}

// How many minutes one column stands for.
pub type Zoom = Int where 1 <= it <= 20

type Axis { first_minute: Int, zoom: Zoom }

fn Axis.column(self, minute: Int) -> Int { (minute - @first_minute).floor_div(@zoom) }
fn Axis.width(self, span: Span) -> Size { max(@column(span.end) - @column(span.start), 1) }

fn Axis.fill(self, edit chart: Frame, row: Int, span: Span, glyph: Str, style: Style) {
  chart.put(@column(span.start), row, glyph.repeat(@width(span)), style)
}

// One row of a lane. An appointment or a lunch that's inside a wait goes on the track below it.
type Track {
  stylist: StylistId,
  is_first: Bool,
  bars: List<(Size, Color)> = [],
  lunch: Lunch? = none,
}

// Fills the frame with the part of the chart that's around the cursor. `day` may be just an offer.
pub fn draw(
  edit frame: Frame,
  salon: Salon,
  date: Date,
  day: Day,
  now: Now,
  cursor: Cursor,
  zoom: Zoom,
) {
  floor = salon.floor(date, now)
  hours = open_hours(day, floor) else return frame.put(1, 1, "Nobody works on this day.", dim)
  var chart = Frame.new((max(frame.columns - label_columns, 1), frame.rows))
  minutes_shown = chart.columns * zoom
  scrolled = scroll(cursor.minute - hours.start, minutes_shown, hours.end - hours.start)
  axis = Axis { first_minute: hours.start + scrolled.round_up(zoom), zoom }

  // The ruler takes a row at the top, and the chairs and the basins take two at the bottom.
  tracks = salon.lanes(date).flat_map(stylist => tracks_of(day, stylist))
  track_rows = min(max(frame.rows - 3, 0), tracks.size)
  focus = focused_track(tracks, day, cursor)
  first_track = scroll(focus else 0, track_rows, tracks.size)
  for i, track in tracks[first_track..first_track + track_rows] {
    name = if track.is_first or i == 0 { salon.stylists[track.stylist].name[..] } else { "" }
    frame.put(1, i + 1, tui.truncate(name, label_columns - 2), Style { bold: true })
    if first_track + i == focus { frame.put(0, i + 1, "▸", Style { color: :yellow }) }
    if track.is_first and floor.shifts[track.stylist] is some(shift) {
      axis.fill(edit chart, i + 1, shift, "·", dim)
    }

    if track.lunch is some(lunch) { draw_lunch(edit chart, axis, i + 1, lunch.span()) }
    for (index, color) in track.bars {
      booked = day.appointments[index]
      draw_bar(edit chart, axis, i + 1, booked, color, Cursor.on(booked) == cursor)
    }
  }

  if track_rows < tracks.size { frame.put(1, 0, "↕ more", dim) }
  draw_ruler(edit chart, axis, if date == now.date { now.minute } else { none })
  frame.put(1, track_rows + 1, floor.chairs.with_noun("chair", "chairs"), dim)
  frame.put(1, track_rows + 2, floor.basins.with_noun("basin", "basins"), dim)
  draw_seats(edit chart, axis, track_rows + 1, seats_in_use(day, :chair), floor.chairs)
  draw_seats(edit chart, axis, track_rows + 2, seats_in_use(day, :basin), floor.basins)
  frame.put_frame(label_columns, 0, chart)
}

// How far to scroll so that `focus` is in the middle, or as near to it as the ends allow.
fn scroll(focus: Int, shown: Int, total: Int) -> Size {
  max(min(focus - shown / 2, total - shown), 0)
}

fn open_hours(day: Day, floor: Floor) -> Span? {
  spans = floor.shifts.filter_map(shift => shift)
    + day.appointments.map(booked => booked.span())
    + day.lunches.map(lunch => lunch.span())
  Span {
    start: try spans.map(span => span.start).min(),
    end: try spans.map(span => span.end).max(),
  }
}

fn tracks_of(day: Day, stylist: StylistId) -> List<Track> {
  var tracks: List<Track> = [Track { stylist, is_first: true }]
  for turn, index in day.lane(stylist) {
    bar = (index, bar_colors[turn % bar_colors.size])
    start = day.appointments[index].start()
    match tracks.find_where(
      track => track.bars.all(((other, _)) => day.appointments[other].end() <= start)
    ) {
      some(free) => tracks[free].bars.push(bar)
      none => tracks.push(Track { stylist, is_first: false, bars: [bar] })
    }
  }

  if day.lunch_of(stylist) is some(lunch) {
    match tracks.find_where(track => {
      track.bars.all(((other, _)) => not day.appointments[other].span().overlaps(lunch.span()))
    }) {
      some(free) => tracks[free].lunch = lunch
      none => tracks.push(Track { stylist, is_first: false, lunch })
    }
  }

  tracks
}

fn focused_track(tracks: [Track], day: Day, cursor: Cursor) -> Size? {
  tracks.find_where(
    track => track.bars.any(((index, _)) => Cursor.on(day.appointments[index]) == cursor)
  ) else tracks.find_where(track => track.stylist == cursor.stylist)
}

fn draw_bar(
  edit chart: Frame,
  axis: Axis,
  row: Int,
  booked: Appointment,
  color: Color,
  is_selected: Bool,
) {
  style = Style { color: if is_selected { :yellow } else { color } }
  for step in booked.steps() {
    if step.is_wait {
      axis.fill(edit chart, row, step.span, "░", style)
    } else if step.place is :basin {
      axis.fill(edit chart, row, step.span, "≈", Style { ..style, reverse: true })
    } else {
      axis.fill(edit chart, row, step.span, "█", style)
    }
  }

  // The name goes on the longest stretch of work.
  longest = booked.steps()
      .filter(step => not step.is_wait)
      .min_by(step => step.span.start - step.span.end)
    else panic("a service begins with work")
  name = tui.truncate(booked.client, axis.width(longest.span))
  name_style = Style { ..style, reverse: true, bold: is_selected, underline: is_selected }
  chart.put(axis.column(longest.span.start), row, name, name_style)
}

fn draw_lunch(edit chart: Frame, axis: Axis, row: Int, span: Span) {
  axis.fill(edit chart, row, span, "▒", Style {})
  name = "Lunch".first_bytes(axis.width(span))
  chart.put(axis.column(span.start), row, name, Style { reverse: true })
}

fn draw_ruler(edit chart: Frame, axis: Axis, now: Minute?) {
  interval = if axis.zoom <= 3 { 30 } else if axis.zoom <= 8 { 60 } else { 180 }
  for minute in 0..minutes_per_day by interval {
    column = axis.column(minute)
    if column >= 0 { chart.put(column, 0, "▏{time_text(minute)}", dim) }
  }

  if now is some(minute) {
    chart.put(axis.column(minute), 0, "▼", Style { color: :red })
  }
}

// How many clients are in this kind of place, for each minute of the day.
fn seats_in_use(day: Day, place: Place) -> List<Int> {
  var counts = List.filled(minutes_per_day, 0)
  for booked in day.appointments {
    for step in booked.steps() {
      if step.place != place { continue }
      for minute in step.span.start..step.span.end { counts[minute] += 1 }
    }
  }

  counts
}

// Each column shows its busiest minute, in red if every seat is taken.
fn draw_seats(edit chart: Frame, axis: Axis, row: Int, in_use: [Int], seats: Size) {
  var column = 0
  for minutes in in_use[axis.first_minute..].chunks(axis.zoom) {
    if minutes.max() is some(peak) and peak > 0 {
      style = if peak >= seats { Style { color: :red, bold: true } } else { dim }
      chart.put(column, row, if peak > 9 { "+" } else { "{peak}" }, style)
    }

    column += 1
  }
}
