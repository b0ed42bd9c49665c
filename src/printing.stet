// The screen that shows the day's sheets, once they've been written to a file.
import extra/term_ui as ui
import ./desk { Desk }
import ./sheets
import ./storage
import ./view { Screen }
import ./widgets

pub fn print_day(edit desk: Desk) -> Screen {
  pages = sheets.for_day(desk.salon, desk.date)
  desk.notice = {
    path = storage.save_sheets(desk.folder, desk.date, sheets.for_printer(pages))
    :done("Written to {path.display()}, a page for each stylist.")
  } catch e {
    :problem("Not written: {e}")
  }

  :sheets(pages.join("\n").lines().map(line => "{line}"))
}

pub fn show(desk: Desk, lines: [Text]) -> Screen? {
  widgets.title_bar(desk, "Day sheets")
  ui.scroll_list("sheets", lines.size, i => widgets.paragraph(lines[i]))
  widgets.notice_line(desk)
  widgets.key_line("↑↓ scroll, Esc back")
  if ui.is_pressed(:escape) { :board } else { none }
}
