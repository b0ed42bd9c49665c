// What every screen shares: the book, the day that's open in it, and the latest message.
import time { Date }
import ./clock { Minute, Now }
import ./day { Day }
import ./effect { DatedEffect }
import ./floor { Floor }
import ./lanes { Cursor, Zoom }
import ./salon { Salon, Slot, can_serve_all, does_only, keeps_bookings, keeps_calls, keeps_clients }
import ./storage

pub type Notice = quiet | done(Text) | problem(Text)

pub type Desk {
  pub readonly folder: Path,
  pub readonly salon: Salon,
  pub readonly now: Now,
  pub readonly date: Date,
  pub cursor: Cursor,
  pub zoom: Zoom = 5,
  pub notice: Notice = :quiet,
  // The open day was today until the date moved on, and the owner hasn't gone to another since.
  is_turn_due: Bool = false,
}
  // The planner relies on this, so it has to hold whatever the screens or the clock do.
  claim can_serve_all(@salon, @now)

pub fn Desk.new(folder: Path, take salon: Salon, now: Now) -> Desk {
  proved require can_serve_all(salon, now)

  var desk = Desk {
    folder,
    salon,
    now,
    date: now.date,
    cursor: Cursor { stylist: 0, minute: now.minute },
  }

  desk.snap_cursor()
  desk
}

// Follows the clock, unless it has gone back to a time that needs seats or hours which have gone.
pub fn Desk.set_clock(edit self, now: Now) {
  claim if can_serve_all(@salon, now) { @now == now } else { @now == old @now }

  // A question may be open, about this day and the client under the cursor.
  claim @date == old @date and @cursor == old @cursor

  if (now.date, now.minute) < (@now.date, @now.minute) {
    @salon.check(now) catch _ {
      if @notice is :quiet {
        @notice = :problem("The clock went back. The book is waiting for it.")
      }

      return
    }
  }

  if @date == @now.date and now.date > @now.date { @is_turn_due = true }
  @now = now
}

// Only the board calls this, so that any other screen stays on its day past midnight.
pub fn Desk.turn_if_due(edit self) {
  if @is_turn_due { @open_day(@now.date) }
}

// Saves a changed book, and only then shows it. Returns whether that worked. Every screen has to
// prove that its change keeps the rules, every booking but the one that's `leaving`, and everybody
// on To call but the one who's been `called`. Only what the owner has `agreed` to goes further.
pub fn Desk.commit(
  edit self,
  salon: Salon,
  message: Str,
  leaving: Slot? = none,
  called: Size? = none,
  agreed: [DatedEffect] = [],
) -> Bool {
  proved require (keeps_bookings(@salon, salon, @now, leaving)
      and keeps_calls(@salon, salon, called))
    or (keeps_clients(@salon, salon) and does_only(@salon, salon, @now, agreed))
  proved require can_serve_all(salon, @now)
  claim if result {
    storage.save(@folder, salon) returned _
      and storage.save.calls.size == 1
      and identical(@salon, salon)
  }

  claim if not result { identical(@salon, old @salon) }

  storage.save(@folder, salon) catch e {
    @notice = :problem("Not saved: {e}")
    if storage.may_hold(@folder, salon) {
      storage.save(@folder, @salon) catch _ {
        @notice = :problem("Not done, but the file may show it until the next change is saved: {e}")
      }
    }

    return false
  }

  (@salon, @notice) = (salon, :done(message))
  @snap_cursor()
  true
}

pub fn Desk.day(self) -> Frozen<Day> { @salon.day(@date) }
pub fn Desk.floor(self) -> Floor { @salon.floor(@date, @now) }

// The position in the day of the appointment under the cursor.
pub fn Desk.selected(self) -> Size? {
  @day().appointments.find_where(booked => Cursor.on(booked) == @cursor)
}

pub fn Desk.open_day(edit self, date: Date) {
  (@date, @is_turn_due) = (date, false)
  @snap_cursor()
}

pub fn Desk.turn_days(edit self, days: Int) { @open_day(@date.plus_days(days) else return) }

// Puts the cursor in one of the day's lanes, on the nearest appointment if that lane has any.
pub fn Desk.snap_cursor(edit self) {
  lanes = @salon.lanes(@date)
  if not lanes.has(@cursor.stylist) { @cursor.stylist = lanes.first() else return }
  @cursor.minute = @starts_in_lane().min_by(start => (start - @cursor.minute).abs()) else return
}

pub fn Desk.step_across(edit self, lanes_down: Int) {
  lanes = @salon.lanes(@date)
  position = lanes.find(@cursor.stylist) else return
  @cursor.stylist = lanes.get(position + lanes_down) else return
  @snap_cursor()
}

// Goes to the next appointment on one side, and after the last to the end of the shift.
pub fn Desk.step_along(edit self, is_forward: Bool) {
  if not @salon.lanes(@date).has(@cursor.stylist) { return }
  var stops = @starts_in_lane()
  if @floor().shifts[@cursor.stylist] is some(shift) { stops.extend([shift.start, shift.end]) }
  next = if is_forward {
    stops.filter(stop => stop > @cursor.minute).min()
  } else {
    stops.filter(stop => stop < @cursor.minute).max()
  }

  @cursor.minute = next else return
}

fn Desk.starts_in_lane(self) -> List<Minute> {
  day = @day()
  day.lane(@cursor.stylist).map(index => day.appointments[index].start())
}
