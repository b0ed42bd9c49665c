import random
import ../clock { Span, parse_span, time_text }
import ../effect { Displaced }
import ../lunch { LunchRule }
import ../model
import ../samples {
  agree_to, all_day_salon, ann, cut, friday, jo, lunch_rule, lunches_on, maya, on_friday, request,
  saturday, sunday, thursday, whereabouts, with_lunch,
}
import ../slide { Slide }
import ../stylist { Hours }

test "a lunch is due only if the hours cover its earliest start and its latest end" {
  (hours, lunch) = each(("12-13:30", "12:00-12:30"), ("12:01-18", ""), ("9-13:29", ""), ("", ""))
  var salon = with_lunch(all_day_salon([request("Bo", cut(), jo, "9:00")]), maya)
  changed = Stylist { ..salon.stylists[maya], hours: [parse_span(hours); 7] }
  salon.set_stylist(maya, changed, on_friday("8:00"))
  expect lunches_on(salon, each(friday, saturday, sunday)) == lunch
}

// Today's lunch is worked out in one way if the day has clients, and in another if it hasn't.
fn booked_or_not() -> Salon {
  all_day_salon([request("Bo", cut(), jo, "9:00")].first_items(each(0, 1)), friday)
}

test "no lunch is added in the past, or once its window has closed" {
  (clock, lunch) = each(("12:20", "12:20-12:50"), ("13:00", "13:00-13:30"), ("13:01", ""))
  salon = with_lunch(booked_or_not(), maya, now: on_friday(clock))
  expect [thursday, friday, saturday].map(date => lunches_on(salon, date))
    == ["", lunch, "12:00-12:30"]
}

test "a lunch that has begun stays, and there's no second one that day" {
  (clock, lunch) =
    each(("12:00", "14:00-14:30"), ("12:01", "12:00-12:30"), ("13:50", "12:00-12:30"))
  usual = with_lunch(booked_or_not(), maya)
  salon = with_lunch(usual, maya, lunch_rule(30, "14:00", "15:00"), on_friday(clock))
  expect [thursday, friday, saturday].map(date => lunches_on(salon, date))
    == ["12:00-12:30", lunch, "14:00-14:30"]
}

test "the book reopens if the clock goes back, and a lunch that outlasted a change then slides" {
  usual = with_lunch(all_day_salon(), maya)
  var salon = with_lunch(usual, maya, lunch_rule(30, "14:00", "15:00"), on_friday("12:01"))
  salon.book(friday, ann(cut(), "12:00"), on_friday("11:59"))
  expect lunches_on(json.decode_saved<Salon>(json.encode(salon)), friday) == "12:30-13:00"
}

test "a stylist who loses their hours and their lunch keeps a lane for the lunches they had" {
  var salon = with_lunch(booked_or_not(), maya)
  salon.set_stylist(maya, Stylist { name: "Maya", hours: [none; 7] }, on_friday("12:10"))
  expect [thursday, friday, saturday].map(date => salon.lanes(date).has(maya))
    == [true, true, false]
  expect lunches_on(salon, friday) == "12:00-12:30" and lunches_on(salon, saturday) == ""
}

test "a lunch that can't fit is refused, naming the earliest such day" {
  var salon = all_day_salon()
  for date in each([sunday, friday, saturday], [friday, saturday, sunday]) {
    salon.book(date, ann(cut(61), "12:00"), on_friday("8:00"))
  }

  expect with_lunch(salon, maya) fails Refused {
    message: "Friday 8 January 2027: There's no room for Maya's lunch.",
  }
}

// What the owner has asked for, kept apart from the book's own record of it.
type Wishes {
  weekly: List<Span?>,
  lunches: List<LunchRule?>,
  entries: Map<(Int, Date), Entry> = Map(),
  // Whether the latest change was an entry for several dates.
  was_for_several: Bool = false,
}

fn Wishes.shift(self, id: Int, date: Date) -> Span? {
  hours = @entries.get((id, date))?.hours else Hours.usual
  if hours is :other(shift) { shift } else if hours is :off { none } else { @weekly[id] }
}

fn Wishes.lunch(self, id: Int, date: Date) -> LunchRule? {
  (rule, shift) = (try @lunches[id], try @shift(id, date))
  reach = Span { start: rule.window.earliest, end: rule.window.latest + rule.minutes }
  if shift.covers(reach) and @entries.get((id, date))?.waives_lunch != true { rule } else { none }
}

// What the owner should have been shown of a stylist's hours on one date.
fn hours_to_list(was: Wishes, wanted: Wishes, id: Int, date: Date) -> List<Effect> {
  (from, to) = (was.shift(id, date), wanted.shift(id, date))
  was_ordinary = from is not none and was.entries.get((id, date))?.hours is none | some(:usual)
  if was_ordinary or from == to or not wanted.was_for_several { return [] }
  [:hours(NewHours { from, to })]
}

// Makes a drawn change to one stylist, and returns what it listed.
fn change_at_random(
  edit salon: Salon,
  edit wishes: Wishes,
  id: StylistId,
  now: Now,
  edit rng: random.Rng,
) -> List<DatedEffect> {
  wishes.was_for_several = false
  if rng.below(2) == 0 {
    wishes.lunches[id] = if rng.below(5) == 0 { none } else { model.random_lunch_rule(edit rng) }
    stylist = Stylist { name: "S{id}", hours: [wishes.weekly[id]; 7], lunch: wishes.lunches[id] }
    return agree_to(agreed => salon.set_stylist(id, stylist, now, agreed))
  }

  first = now.date.with_day(now.date.day + rng.below(2))
  last = first.with_day(first.day + rng.below(2))
  other: Hours = if model.random_shift(edit rng) is some(shift) { :other(shift) } else { :off }
  entry = Entry {
    hours: [:usual, :off, other, other][rng.below(4)],
    waives_lunch: rng.below(4) == 0,
  }

  wishes.was_for_several = first != last
  for date in first.through(last) { wishes.entries[(id, date)] = entry }
  agree_to(agreed => salon.set_dates(id, first, last, entry, now, agreed))
}

// What the owner should have been shown of one day, whose past has to be as it was.
fn differences(was: Day, changed: Day, now: Int) -> List<Effect> {
  var found = List<Effect>()
  for before in was.appointments {
    after = changed.appointments.first_where(booked => booked.client == before.client) else {
      found.push(:call(Displaced.of(before)))
      continue
    }

    (client, stylist) = (before.client, after.stylist)
    expect after.start() == before.start() and after.service == before.service
    if stylist != before.stylist { found.push(:handover(Displaced.of(before), stylist)) }
    for i, stage in before.service.stages {
      (from, to) = (before.times[i], after.times[i])
      if min(from, to) < now { expect from == to and before.seats[i] == after.seats[i] }
      if from != to and before.step(i - 1).is_wait {
        found.push(:slide(Slide { client, stylist, stage: stage.name, from, to }))
      }
    }
  }

  found + lunch_differences(was, changed, now)
}

fn lunch_differences(was: Day, changed: Day, now: Int) -> List<Effect> {
  [had, has] = [was, changed].map(day => Set.of(day.lunches.filter(lunch => lunch.start < now)))
    else panic("that's two days")
  expect had == has
  changed.lunches.filter_map(lunch => {
    before = was.lunch_of(lunch.stylist)
    (from, to) = (before?.start else lunch.rule.window.earliest, lunch.start)
    is_as_asked = before?.rule != lunch.rule and to == max(lunch.rule.window.earliest, now)
    if is_as_asked or from == to { return none }
    Effect.slide(Slide { client: none, stylist: lunch.stylist, stage: "Lunch", from, to })
  })
}

fn compare_change(edit salon: Salon, edit wishes: Wishes, now: Now, edit rng: random.Rng) {
  (was, id, dates) = (copy salon, rng.below(3), thursday.through(sunday))
  var wanted = copy wishes
  var answer: List<DatedEffect>? = none
  answer = change_at_random(edit salon, edit wanted, id, now, edit rng) catch Refused(_) { none }
  expected = dates.filter_map(date => {
    shifts = List.filled_by(3, each => wanted.shift(each, date))
    model.cover(was.day(date), id, wanted.lunch(id, date), Floor { ..was.floor(date, now), shifts })
  })

  expect (answer is none) == (expected.size < dates.size)
  listed = answer else {
    expect salon == was
    return
  }

  had = replace(edit wishes, wanted)
  for i, date in dates {
    (day, minute) = (salon.day(date), now.minute_on(date))
    expect whereabouts(salon, date)
      == whereabouts(was, date).map(((client, _)) => (client, expected[i].get(client) else none))
    expect Set.of(listed.filter(each => each.0 == date).map(each => each.1))
      == Set.of(differences(was.day(date), day, minute) + hours_to_list(had, wishes, id, date))
    if day.lunch_of(id) is some(lunch) and lunch.start < minute { continue }
    due = wishes.lunch(id, date)
    is_open = due is some(rule) and minute <= rule.window.latest
    expect day.lunch_of(id)?.rule == if is_open { due } else { none }
  }
}

test "changes of lunch and hours do what the model does, and list just that" (seed: u64) {
  set_time_limit(120s)
  shift = parse_span("0-0:36")
  var rng = random.new(seed), now = on_friday("0:00")
  var wishes = Wishes { weekly: List.filled(3, shift), lunches: List.filled(3, none) }
  stylists = List.filled_by(3, id => Stylist { name: "S{id}", hours: [shift; 7] })
  var salon = Salon(2 + rng.below(2), 1 + rng.below(2), stylists, [])
  for turn in 0..60 {
    now.minute += rng.below(2)
    if turn == 40 { now = Now { date: saturday, minute: 0 } }
    if rng.below(3) == 0 {
      compare_change(edit salon, edit wishes, now, edit rng)
      expect json.decode_saved<Salon>(json.encode(salon)) == salon
      expect salon.check(now) succeeds
      continue
    }

    // The model is too slow for a longer day.
    date = now.date.with_day(now.date.day + rng.below(2))
    if salon.day(date).appointments.size == 6 { continue }
    start = time_text(now.minute_on(date) + rng.below(18))
    wanted = request("Client {turn}", model.random_service(edit rng), rng.below(3), start)
    salon.book(date, wanted, now) catch _ {}
  }
}
