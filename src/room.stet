// The form for the salon's chairs and basins.
import ./board
import ./consent { Proposal }
import ./desk { Desk }
import ./form { Field, Form }
import ./salon { slides_only }
import ./view { Screen }

pub fn open(desk: Desk) -> Screen {
  :room(Proposal { form: room_form(desk.salon.chairs, desk.salon.basins), effects_noun: "slides" })
}

pub fn show(edit desk: Desk, edit proposal: Proposal) -> Screen? {
  claim slides_only(old desk.salon, desk.salon, old proposal.listed)

  if not proposal.is_asking() { board.draw(desk) }
  match proposal.show(desk, () => {}) {
    :editing => none
    :abandoned => :board
    :submitted => if save(edit desk, edit proposal) { :board } else { none }
  }
}

// Returns whether it was saved.
fn save(edit desk: Desk, edit proposal: Proposal) -> Bool {
  (chairs, basins) = read_counts(proposal.form.fields) catch refused {
    proposal.refuse(refused.message)
    return false
  }

  var salon = copy desk.salon
  subject =
    "Going to {chairs.with_noun("chair", "chairs")} and {basins.with_noun("basin", "basins")}"
  if proposal.attempt(subject, agreed => salon.set_room(chairs, basins, desk.now, agreed)) {
    return desk.commit(salon, "Saved.")
  }

  // If the form comes back after the question, it has the numbers as the question gave them.
  if proposal.is_asking() { proposal.form = room_form(chairs, basins) }
  false
}

fn room_form(chairs: Size, basins: Size) -> Form {
  Form {
    title: "Chairs and basins",
    hint: "Filling a wait takes a second chair, since the client who is waiting keeps theirs.",
    fields: [
      Field { label: "Chairs", value: "{chairs}" },
      Field { label: "Basins", value: "{basins}" },
    ],
  }
}

fn read_counts(fields: [Field]) -> (Size, Size) { (fields[0].count(), fields[1].count()) }
