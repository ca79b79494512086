// Water is counted in whole millilitres. A micrometre of rain on a square metre is exactly one, so
// nothing is ever rounded.

pub const millilitres_per_litre = 1000

// The scan keeps levels in 32-bit vector lanes, where a level plus a change has to fit.
pub const max_litres = 1_000_000
pub const max_volume = max_litres * millilitres_per_litre

// A tank's capacity, or the water that's in it, in millilitres.
pub type Volume = i32 where 0 <= it <= max_volume

// The rain that an hour adds less the water that it uses, in millilitres.
pub type Change = i32 where -max_volume <= it <= max_volume

// An unbroken run of dry hours, numbered from the record's first. `end` is the hour after it.
pub data Spell { start: Size, end: Size } where start < end

pub fn Spell.hours(self) -> Size { @end - @start }
