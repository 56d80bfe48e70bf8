// Works out what the cousins argue about.
import ../card { Note, Step }
import ../cooks { trouble_with }
import ../recipe { Part, Way }
import ../turn { Turn }

// One cousin objects to how another did a part. Both are positions in the list of guests.
pub data Dispute { accuser: Size, accused: Size, part: Part }

// A cousin takes a step for Grandmother's if it came from the card or from memory. Whether it
// really is hers makes no difference, since they can't know.
pub fn believes_in(guest: Turn, part: Part) -> Bool { guest.made.get(part).source is not :idea(_) }

// Whether a cousin's step reached them on the card or in their memory. It doesn't go by the step's
// source, as the code does.
spec fn inherited(guest: Turn, part: Part) -> Bool {
  step = guest.made.get(part).step
  step == guest.knew.card.lines.get(part) or some(step) == guest.knew.memory.get(part)
}

spec fn may_object(accuser: Turn, accused: Turn, part: Part) -> Bool {
  inherited(accuser, part) and accuser.made.get(part).step.way != accused.made.get(part).step.way
}

// Nobody objects to what they do themselves, or holds up their own invention as the tradition.
pub fn is_sincere(guests: [Turn], dispute: Dispute) -> Bool {
  claim result
    == (dispute.accuser < guests.size
      and dispute.accused < guests.size
      and may_object(guests[dispute.accuser], guests[dispute.accused], dispute.part))

  accuser = guests.get(dispute.accuser) else return false
  accused = guests.get(dispute.accused) else return false
  believes_in(accuser, dispute.part)
    and accuser.made.get(dispute.part).step.way != accused.made.get(dispute.part).step.way
}

// Each cousin in turn picks one quarrel.
pub fn disputes(guests: [Turn]) -> List<Dispute> {
  claim every dispute in result { is_sincere(guests, dispute) }

  // Nobody who has something to object to keeps quiet.
  claim every possible: Dispute {
    if is_sincere(guests, possible) { result.any(dispute => dispute.accuser == possible.accuser) }
  }

  var picked = List<Dispute>()
  for accuser in 0..guests.size {
    invariant every possible: Dispute {
      if is_sincere(guests, possible) and possible.accuser < accuser {
        picked.any(dispute => dispute.accuser == possible.accuser)
      }
    }

    best = quarrels_open_to(guests, accuser).max_by(dispute => interest(guests, dispute, picked))
    if best is some(dispute) { picked.push(dispute) }
  }

  picked
}

fn quarrels_open_to(guests: [Turn], accuser: Size) -> List<Dispute> {
  claim every dispute in result { is_sincere(guests, dispute) and dispute.accuser == accuser }
  claim every dispute: Dispute {
    if is_sincere(guests, dispute) and dispute.accuser == accuser { result.has(dispute) }
  }

  var all = List<Dispute>()
  for accused in 0..guests.size {
    invariant every dispute: Dispute {
      all.has(dispute) == (dispute.accuser == accuser and dispute.accused < accused)
    }

    for part in Part.all { all.push(Dispute { accuser, accused, part }) }
  }

  all.filter(dispute => is_sincere(guests, dispute))
}

// The narrator's favorite quarrel has a new subject, a new target who is just as sure, and an
// accuser who is wrong.
fn interest(guests: [Turn], dispute: Dispute, earlier: [Dispute]) -> (Bool, Bool, Bool, Bool) {
  (
    earlier.all(other => other.part != dispute.part),
    earlier.all(other => other.accused != dispute.accused),
    believes_in(guests[dispute.accused], dispute.part),
    guests[dispute.accuser].made.get(dispute.part).step.by != :gudrun,
  )
}

// All that a cousin can say for one of their steps: a line of their card, a memory with or without
// a note to back it, or a trouble of their own.
pub type Grounds = line(Way) | noted_memory(Note) | bare_memory | own_trouble(Note)

pub fn grounds_for(guest: Turn, part: Part) -> Grounds {
  spec step = guest.made.get(part).step
  spec is_remembered =
    guest.knew.memory.get(part) == step and guest.card.lines.get(part).way != step.way

  claim match result {
    :line(way) => way == step.way and inherited(guest, part) and guest.card.lines.get(part) == step
    :noted_memory(note) => is_remembered and guest.card.notes.has(note) and explains(note, step)
    :bare_memory => is_remembered
      and every note in guest.knew.card.notes { not explains(note, step) }
    :own_trouble(note) => not inherited(guest, part)
      and note.by == guest.cook
      and trouble_with(guest.cook, part) == note.trouble
  }

  choice = guest.made.get(part)
  match choice.source {
    :card => :line(choice.step.way)
    :idea(trouble) => :own_trouble(Note { trouble, by: guest.cook })
    :memory => match guest.knew.card.reason_for(choice.step) {
      some(note) => :noted_memory(note)
      none => :bare_memory
    }
  }
}

spec fn explains(note: Note, step: Step) -> Bool {
  note.by == step.by and note.trouble.part == step.way.part
}

spec fn swears_by(guest: Turn, way: Way) -> Bool {
  guest.made.get(way.part).step.way == way and inherited(guest, way.part)
}

// A way that several cousins inherited, and so are certain of. They can't tell whether they all
// have it from the same cook.
pub data Alliance { way: Way, members: List<Turn> }

// Returns the widest agreement on a workaround, or failing that on a way of Guðrún's.
pub fn alliance(guests: [Turn]) -> Alliance? {
  // Those who agree are just those who inherited that way and take it, whoever first thought of it.
  claim if result is some(found) {
    found.members.size >= 2 and every guest: Turn {
      found.members.has(guest) == (guests.has(guest) and swears_by(guest, found.way))
    }
  }

  ways = guests.flat_map(guest => Part.all.map(part => guest.made.get(part).step.way))
  ways
    .map(way => Alliance { way, members: followers(guests, way) })
    .filter(found => found.members.size >= 2)
    .max_by(found => (found.way.is_workaround(), found.members.size))
}

fn followers(guests: [Turn], way: Way) -> List<Turn> {
  guests.filter(guest => guest.made.get(way.part).step.way == way and believes_in(guest, way.part))
}
