// Works out what the cousins argue about.
import ../card { Step }
import ../cooks { Cook }
import ../recipe { Part }
import ../turn { Turn }

// One cousin objects to how another did a part. Both are positions in the list of guests.
pub data Dispute { accuser: Size, accused: Size, part: Part }

// A cousin takes a step for Grandmother's if it came from the card or from memory. Whether it
// really is hers makes no difference, since they can't know.
pub fn believes_in(guest: Turn, part: Part) -> Bool { guest.made.get(part).source is not :idea(_) }

// Nobody objects to what they do themselves, or holds up their own invention as the tradition.
pub fn is_sincere(guests: [Turn], dispute: Dispute) -> Bool {
  accuser = guests.get(dispute.accuser) else return false
  accused = guests.get(dispute.accused) else return false
  believes_in(accuser, dispute.part)
    and accuser.made.get(dispute.part).step.way != accused.made.get(dispute.part).step.way
}

// Each cousin in turn picks one quarrel.
pub fn disputes(guests: [Turn]) -> List<Dispute> {
  claim every dispute in result { is_sincere(guests, dispute) }

  var picked = List<Dispute>()
  for accuser in 0..guests.size {
    best = quarrels_open_to(guests, accuser).max_by(dispute => interest(guests, dispute, picked))
    if best is some(dispute) { picked.push(dispute) }
  }

  picked
}

fn quarrels_open_to(guests: [Turn], accuser: Size) -> List<Dispute> {
  claim every dispute in result { is_sincere(guests, dispute) }

  var all = List<Dispute>()
  for accused in 0..guests.size {
    for part in Part.all { all.push(Dispute { accuser, accused, part }) }
  }

  all.filter(dispute => is_sincere(guests, dispute))
}

// The narrator's favorite quarrel has a new subject, a new target who is just as sure, and an
// accuser who is wrong.
fn interest(guests: [Turn], dispute: Dispute, earlier: [Dispute]) -> (Bool, Bool, Bool, Bool) {
  (
    earlier.all(other => other.part != dispute.part),
    earlier.all(other => other.accused != dispute.accused),
    believes_in(guests[dispute.accused], dispute.part),
    guests[dispute.accuser].made.get(dispute.part).step.by != :gudrun,
  )
}

// A step that several cousins inherited, and so are certain of.
pub data Alliance { step: Step, members: List<Cook> }

// Returns the widest agreement on a workaround, or failing that on a step of Guðrún's.
pub fn alliance(guests: [Turn]) -> Alliance? {
  steps = guests.flat_map(guest => Part.all.map(part => guest.made.get(part).step))
  steps
    .map(step => Alliance { step, members: followers(guests, step) })
    .filter(found => found.members.size >= 2)
    .max_by(found => (found.step.by != :gudrun, found.members.size))
}

fn followers(guests: [Turn], step: Step) -> List<Cook> {
  guests.filter(guest => guest.made.get(step.way.part).step == step).map(guest => guest.cook)
}
