// Fitting a line of text into a drawing, where nothing wraps. Lengths are in the drawing's units.

// The width of a letter, as a share of the font's size.
const usual_letter = 0.55
const widest_letter = 1.3

// A fixture's name is always stretched or squeezed to this, so that names can be kept apart without
// being measured. It's more than the usual width, since it also squeezes names that have room.
pub const forced_letter = 0.6

pub fn shortened(name: Str, font_size: F64, room: F64) -> Text {
  fits = (room / (usual_letter * font_size)).to_int_clamped(1, 200)
  if name.char_count() <= fits { name } else { "{name.first_chars(fits - 1)}…" }
}

// The `textLength` that keeps a line within its room, or none if it would fit in any letters.
pub fn fitted_width(line: Str, font_size: F64, room: F64) -> F64? {
  squares = F64(line.char_count()) * font_size
  if squares * widest_letter > room { min(squares * usual_letter, room) } else { none }
}
