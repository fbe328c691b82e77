// Where the papermaker is, and whether the work on the screen is waiting for them.
import ./folio { Kept }

// A sheet from the folio is held at the light, in place of the line's. Once they leave it for the
// vat, it's still seen until it has slid out of view.
type Place = at_vat | at_light | holding(Kept, came_from_light: Bool) | leaving(Kept)

// The work `is_paused` from when the folio opens until they're back at the vat.
pub type Whereabouts { place: Place = :at_vat, pub readonly is_paused: Bool = false }
  claim if @place is :holding(_, _) { @is_paused }

pub fn Whereabouts.new() -> Whereabouts { Whereabouts {} }

pub fn Whereabouts.is_at_light(self) -> Bool { @place is :at_light | :holding(_, _) }

// The folio's sheet, if one is in their hands or sliding out of view.
pub fn Whereabouts.borrowed(self) -> read Kept? {
  match @place {
    :holding(kept, _) | :leaving(kept) => kept
    :at_vat | :at_light => none
  }
}

pub fn Whereabouts.pause(edit self) {
  claim identical(self, Whereabouts { ..old self, is_paused: true })

  @is_paused = true
}

pub fn Whereabouts.go_to_light(edit self) { @place = :at_light }

pub fn Whereabouts.return_to_vat(edit self) {
  @place = if @borrowed() is some(kept) { :leaving(kept) } else { :at_vat }
  @is_paused = false
}

pub fn Whereabouts.borrow(edit self, kept: Kept) {
  @is_paused = true
  @place = :holding(kept, @place is :at_light | :holding(_, true))
}

// The folio's sheet has gone out of view, or one from the line has taken its place.
pub fn Whereabouts.put_away(edit self) {
  @place = if @is_at_light() { :at_light } else { :at_vat }
}

// Gives up a sheet that has been discarded, and goes back to where they were before they borrowed.
pub fn Whereabouts.give_up(edit self, key: Str) {
  if @borrowed()?.key != key { return }
  @place = if @place is :holding(_, true) { :at_light } else { :at_vat }
}
