// Which piece the person is looking at, and which page of the notebook is open.
import ./forecast
import ./work

pub table Section | title: Str {
  layers          | "Layers"
  piece           | "Piece"
  forecast        | "Forecast"
  setup           | "Setup"
}

pub var section = Section.layers
var place = ""

// The layer that the pointer is on.
pub var pointed_at: Text? = none

// If the chosen piece has been mended away, this is the one that it's now part of.
pub live piece = work.slate.pieces.last_where(it => @place.starts_with(it.place))
  else panic("every place starts at the slab")

// The piece that the canvas picks out.
pub live highlighted: Text? = match @section {
  :layers => @pointed_at
  :piece => @piece.place
  :forecast => forecast.fragment.place
  :setup => none
}

pub fn open(section: Section) {
  @section = section
  @pointed_at = none
}

pub fn choose(place: Str) { @place = place }

pub fn inspect(place: Str) {
  choose(place)
  open(:piece)
}

pub fn point_at(place: Str?) { @pointed_at = place }
