// What one cousin finds wrong with another's loaf.
import ../loaf { Loaf }
import ../tasting { Scale }

pub type Complaint = raw | burnt | soapy | more(Scale) | less(Scale) | close

// The most striking way in which another loaf differs from one's own. Everyone at the table can
// read the tasting notes, so a difference only counts if they show it.
pub fn complaint(mine: Loaf, theirs: Loaf) -> Complaint {
  claim match result {
    :raw => theirs.is_raw and not mine.is_raw
    :burnt => theirs.is_burnt and not mine.is_burnt
    :soapy => theirs.is_soapy and not mine.is_soapy
    :more(scale) => scale.grade(theirs) > scale.grade(mine) and has_more(scale, theirs, mine)
    :less(scale) => scale.grade(theirs) < scale.grade(mine) and has_more(scale, mine, theirs)
    :close => every scale: Scale { scale.grade(theirs) == scale.grade(mine) }
  }

  // A loaf that's spoiled in a way that one's own isn't never gets off with less.
  claim (result is :raw | :burnt | :soapy)
    == ((theirs.is_raw and not mine.is_raw)
      or (theirs.is_burnt and not mine.is_burnt)
      or (theirs.is_soapy and not mine.is_soapy))

  if theirs.is_raw and not mine.is_raw { return :raw }
  if theirs.is_burnt and not mine.is_burnt { return :burnt }
  if theirs.is_soapy and not mine.is_soapy { return :soapy }

  shown = Scale.all.filter(scale => scale.grade(theirs) != scale.grade(mine))
  widest = shown.max_by(scale => (strength(scale, theirs) - strength(scale, mine)).abs())
    else return :close
  if widest.grade(theirs) > widest.grade(mine) { :more(widest) } else { :less(widest) }
}

// A point of sweetness is as noticeable as six of anything else.
fn strength(scale: Scale, loaf: Loaf) -> Int {
  match scale {
    :color => if loaf.is_burnt { 100 } else { loaf.darkness }
    :rise => loaf.rise
    :crumb => if loaf.is_raw { 100 } else { loaf.moisture }
    :sweetness => loaf.sweetness * 6
  }
}

// Whether one loaf really has more of something than another, whatever the words say.
spec fn has_more(scale: Scale, more: Loaf, less: Loaf) -> Bool {
  match scale {
    :color => not less.is_burnt and (more.is_burnt or more.darkness > less.darkness)
    :rise => more.rise > less.rise
    :crumb => not less.is_raw and (more.is_raw or more.moisture > less.moisture)
    :sweetness => more.sweetness > less.sweetness
  }
}
