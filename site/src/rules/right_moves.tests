// Plays a monster by looking at its secrets, for the tests that start partway through a visit.
import ./monster { Monster }
import ./skin
import ./visit { Visit }

// Paints and confirms the maps of this many tufts, from the first.
pub fn confirm_maps(edit progress: Visit, guest: Monster, count: Int) {
  for place, tuft in guest.tufts[..count] {
    for patch in skin.patches { progress.paint(place, patch, tuft.field.zones[patch]) }
    progress.mark_taste(place, tuft.field.taste)
    expect progress.check_map(guest, place) is none
  }
}

// Grants this many wishes, from the first.
pub fn grant_wishes(edit progress: Visit, guest: Monster, count: Int) {
  for wish in guest.wishes[..count] { expect progress.try_wish(guest, wish.example) }
}
