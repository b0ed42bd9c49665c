// Each stylist's day as plain text, in the order in which their hands do the work.
import printf
import time { Date }
import unicode
import ./appointment { Appointment, StylistId }
import ./clock { Span, date_text }
import ./salon { Salon }
import ./service { Service }

pub fn for_day(salon: Salon, date: Date) -> List<Text> {
  lanes = salon.lanes(date)
  if lanes.is_empty() { return ["Nobody works on {date_text(date)}.\n"] }
  lanes.map(stylist => for_stylist(salon, date, stylist))
}

// A form feed between the sheets gives each stylist a page.
pub fn for_printer(sheets: [Text]) -> Text { sheets.join("\x0c\n") }

type Line { span: Span, cells: List<Text> }

fn for_stylist(salon: Salon, date: Date, id: StylistId) -> Text {
  day = salon.day(date)
  lane = day.lane(id)
  var lines = List<Line>()
  for index in lane {
    booked = day.appointments[index]
    for i, step in booked.steps() {
      if step.is_wait { continue }
      (task, notes) = (task_name(booked.service, i), notes_on(booked, i))
      lines.push(Line { span: step.span, cells: [booked.client, task, step.seat_text(), notes] })
    }
  }

  stylist = salon.stylists[id]
  shift = stylist.shift_on(date)
  minutes = lines.sum(line => line.span.end - line.span.start)
  if day.lunch_of(id) is some(lunch) { lines.push(Line { span: lunch.span(), cells: ["Lunch"] }) }
  lines.sort_by(line => line.span.start)
  if shift is some(hours) { lines.append(free_lines(lines, hours)) }
  rows = lines.sorted_by(line => line.span.start).map(line => { [line.span.text()] + line.cells })

  hours_text = if shift is some(hours) { ", {hours.text()}" } else { "" }
  "{printf.replace_control_chars(stylist.name)}: {date_text(date)}{hours_text}\n"
    + "{lane.size.with_noun("appointment", "appointments")}, {minutes} min of work\n\n"
    + unicode.format_table(rows, [:right])
}

// A client's first line also says what they've come for.
fn task_name(service: Service, stage: Size) -> Text {
  if service.stages.size == 1 { return service.name }
  if stage == 0 { "{service.name}: {service.stages[0].name}" } else { service.stages[stage].name }
}

// A wait has no line, so the work after it says when it's due, and the work before it says where.
fn notes_on(booked: Appointment, work: Size) -> Text {
  steps = booked.steps()
  var notes = List<Text>()
  if work > 0 and steps[work - 1].is_wait { notes.push("due {booked.due_text(work)}") }
  if steps.get(work + 1) is some(next) and next.is_wait and next.place != steps[work].place {
    notes.push("then to {if next.place is :lounge { "the lounge" } else { next.seat_text() }}")
  }

  notes.join(", ")
}

// The gaps in a shift that `work`, which is in order of time, leaves.
fn free_lines(work: [Line], shift: Span) -> List<Line> {
  var free = List<Line>(), start = shift.start
  for i in 0..=work.size {
    end = if i < work.size { min(work[i].span.start, shift.end) } else { shift.end }
    if start < end {
      free.push(Line { span: Span { start, end }, cells: ["(free)"] })
    }

    if i < work.size { start = max(start, work[i].span.end) }
  }

  free
}
