// Puts the argument into words. A cousin speaks only from their own turn and from the loaves on the
// table. The asides are the narrator's, who knows where each step began.
import ../card { Step }
import ../cooks { Cook }
import ../loaf { Loaf, bake }
import ../recipe { Way }
import ../story { cause, margin_text }
import ../tasting { Scale }
import ../turn { Turn }
import ../words { listed }
import ./complaint { complaint }
import ./disputes { Alliance, Dispute, Grounds, alliance, disputes, grounds_for }

pub data Remark { speaker: Cook, text: Text }
pub data Exchange { remarks: List<Remark>, aside: Text }

pub fn argument(guests: [Turn]) -> List<Exchange> {
  var exchanges = List<Exchange>()
  for round, dispute in disputes(guests) { exchanges.push(quarrel(guests, dispute, round)) }
  if alliance(guests) is some(found) { exchanges.push(agreement(found)) }
  exchanges
}

fn quarrel(guests: [Turn], dispute: Dispute, round: Size) -> Exchange {
  (accuser, accused) = (guests[dispute.accuser], guests[dispute.accused])
  (mine, theirs) = (accuser.made.get(dispute.part).step, accused.made.get(dispute.part).step)
  charge = fault(bake(accuser.recipe()), bake(accused.recipe()))
  Exchange {
    remarks: [
      Remark {
        speaker: accuser.cook,
        text: "{accused.cook.called}, yours {charge}. And {theirs.way.label}? "
          + "Grandmother {did(mine.way)}. {evidence(grounds_for(accuser, dispute.part), round)}",
      },
      Remark { speaker: accused.cook, text: defense(grounds_for(accused, dispute.part), round) },
    ],
    aside: ruling(accuser.cook, mine, accused.cook, theirs),
  }
}

fn fault(mine: Loaf, theirs: Loaf) -> Text {
  spec color = Scale.color.words(theirs)
  spec rise = Scale.rise.words(theirs)
  spec crumb = Scale.crumb.words(theirs)
  spec sweetness = Scale.sweetness.words(theirs)

  // No complaint says the opposite of the tasting notes on the loaf that it's about.
  claim match result {
    "is too dark" => color is "Peat brown" | "Chestnut brown" | "Rust brown" | "Nearly black"
    "is too pale" => color is "Putty gray" | "Pale as oatmeal" | "Straw yellow"
      or color is "Driftwood gray" | "Hazel brown" | "Amber"
    "is too fluffy" => rise is "Well risen" | "Tall and springy"
    "is too dense" => rise is "Flat as a brick" | "Low and dense"
    "is too damp" => crumb is "Moist" | "Sticky as pudding"
    "is too dry" => crumb is "Dry as a rusk" | "Crumbly" | "Firm"
    "is far too sweet" => sweetness is "sweet" | "sweet as cake"
    "isn't sweet enough" => sweetness is "savory" | "barely sweet"
    "is raw in the middle" => crumb == "Raw and gummy in the middle"
    "is burnt" => color == "Charred black"
    else => true
  }

  match complaint(mine, theirs) {
    :raw => "is raw in the middle"
    :burnt => "is burnt"
    :soapy => "tastes of soap"
    :more(scale) => excess(scale, scale.is_high(theirs))
    :less(scale) => shortfall(scale, scale.is_high(theirs))
    :close => "is close, but something's off"
  }
}

// A loaf is only said to have too much or too little of something if its own tasting notes bear
// that out. Otherwise, the cousin compares it with their own.
table excess(scale: Scale, is_high: Bool) -> Str {
  :color     | true  => "is too dark"
  :color     | false => "is darker than mine"
  :rise      | true  => "is too fluffy"
  :rise      | false => "is taller than mine"
  :crumb     | true  => "is too damp"
  :crumb     | false => "is damper than mine"
  :sweetness | true  => "is far too sweet"
  :sweetness | false => "is sweeter than mine"
}

table shortfall(scale: Scale, is_high: Bool) -> Str {
  :color     | false => "is too pale"
  :color     | true  => "is paler than mine"
  :rise      | false => "is too dense"
  :rise      | true  => "is flatter than mine"
  :crumb     | false => "is too dry"
  :crumb     | true  => "is drier than mine"
  :sweetness | false => "isn't sweet enough"
  :sweetness | true  => "is less sweet than mine"
}

pub fn did(way: Way) -> Text {
  if way.part == :time { "gave it {way.label}" } else { "used {way.label}" }
}

// There's one of each of these for each round, so that the cousins don't repeat each other.
const appeals_to_card: List<Text> = [
  "It's on the card.",
  "I have it in writing.",
  "Look, I brought the card.",
  "The card is quite clear.",
]

const card_replies: List<Text> = [
  "Then explain my card",
  "I did just what my card says",
  "Not according to my card",
  "I can read too",
]

fn evidence(grounds: Grounds, round: Size) -> Text {
  if grounds is :line(_) { appeals_to_card[round] } else { "I saw it done at home." }
}

fn defense(grounds: Grounds, round: Size) -> Text {
  match grounds {
    :line(way) => "{card_replies[round]}: “{way.line}.”"
    :own_trouble(note) => "I had no choice. {margin_text(note)} She'd have done the same."
    :noted_memory(note) =>
      "That's how we made it at home. There's even a note: “{margin_text(note)}”"
    :bare_memory => "It isn't on the card, but I watched it being made, and I trust my eyes."
  }
}

pub fn origin(step: Step) -> Text {
  "{step.by.called} {did(step.way)} in {step.by.year}, because {cause(step)}."
}

fn ruling(accuser: Cook, mine: Step, accused: Cook, theirs: Step) -> Text {
  if mine.by == :gudrun {
    "{accuser.called} happens to be right. {origin(theirs)}"
  } else if theirs.by == :gudrun {
    "{accused.called} has it as Guðrún did. {origin(mine)}"
  } else {
    "Guðrún did neither. {origin(mine)} {origin(theirs)}"
  }
}

fn agreement(found: Alliance) -> Exchange {
  speaker = found.members[0].cook
  allies = listed(found.members[1..].map(member => member.cook.called) + ["I"])
  steps = Set.of(found.members.map(member => member.made.get(found.way.part).step))
  Exchange {
    remarks: [
      Remark {
        speaker,
        text: "Well, {allies} agree that she {did(found.way)}. So that much is certain.",
      },
    ],
    aside: if found.way.is_workaround() {
      "She never did. {steps.map(origin).join(" ")}"
    } else {
      "For once, it is."
    },
  }
}
