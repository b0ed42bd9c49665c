// The form for the salon's chairs and basins.
import ./consent
import ./desk { Desk }
import ./effect { DatedEffect, NeedsConsent }
import ./form { Field, Form }
import ./salon { Refused, slides_only }
import ./view { Screen }

pub fn room_form(chairs: Size, basins: Size) -> Form {
  Form {
    title: "Chairs and basins",
    hint: "Filling a wait takes a second chair, since the client who is waiting keeps theirs.",
    fields: [
      Field { label: "Chairs", value: "{chairs}" },
      Field { label: "Basins", value: "{basins}" },
    ],
  }
}

// A cut in seats that's waiting for the owner to agree to its slides.
pub data SeatCut { chairs: Size, basins: Size, slides: List<DatedEffect> }

pub fn show_room(edit desk: Desk, edit form: Form) -> Screen? {
  claim slides_only(old desk.salon, desk.salon, [])

  answer = form.show()
  if answer is :abandoned { return :board }
  if answer is :editing { return none }
  (chairs, basins) = {
    (form.fields[0].count(), form.fields[1].count())
  } catch refused {
    form.problem = refused.message
    return none
  }

  save_room(edit desk, chairs, basins, agreed: []) catch e {
    match e {
      NeedsConsent(needed) => return :seat_cut(SeatCut { chairs, basins, slides: needed.effects })
      Refused(refused) => form.problem = refused.message
    }

    none
  }
}

pub fn show_seat_cut(edit desk: Desk, cut: SeatCut) -> Screen? {
  claim slides_only(old desk.salon, desk.salon, cut.slides)

  room = "{cut.chairs.with_noun("chair", "chairs")} and {cut.basins.with_noun("basin", "basins")}"
  count = cut.slides.size.with_noun("slide", "slides")
  question = "Going to {room} takes {count}."
  is_agreed = try consent.ask(desk, "Chairs and basins", question, cut.slides.size, i => {
    consent.effect_row(desk.salon, cut.slides[i].0, cut.slides[i].1)
  })

  if not is_agreed { return :board }

  // Time may have passed. A new list isn't put up at once, since a second y would accept it unread.
  save_room(edit desk, cut.chairs, cut.basins, agreed: cut.slides) catch e {
    problem = match e {
      NeedsConsent(_) => "Time has passed, and it now takes other slides. Enter lists them."
      Refused(refused) => refused.message
    }

    :room(Form { ..room_form(cut.chairs, cut.basins), problem })
  }
}

// Returns the board once it has been saved.
fn save_room(edit desk: Desk, chairs: Size, basins: Size, agreed: [DatedEffect]) -> Screen? {
  var salon = copy desk.salon
  salon.set_room(chairs, basins, desk.now, agreed)
  if desk.commit(salon, "Saved.") { :board } else { none }
}
