// Finds the sine and cosine of the rotor's angle, in a table that the caller owns.

pub const table_size = 256

pub type SineTable = [i16; table_size]

// An angle has 65,536 steps in a turn.
const quarter_turn: u16 = 16_384

// Sines and cosines have 15 fraction bits, so this is 1.0.
pub const one = 32_768

// Limits on the length of (cosine, sine), which would be `one` if nothing were rounded. The upper
// one is tight, since a longer pair would stretch the output voltage. The lower one is 1% short.
pub const longest = one + 4
const shortest = 32_440

// A good table's second entry, and how far that and its zeros may be off, which is 0.06 degrees.
const first_step = 804
const slack = 32

pub type Sine = Int where -one <= it < one

pub type Rotation { pub readonly sine: Sine, pub readonly cosine: Sine }
  claim shortest * shortest <= @sine * @sine + @cosine * @cosine <= longest * longest

// The straight line between the two entries around `angle`, to the nearest count.
spec fn reading(sines: SineTable, angle: Int) -> Int {
  (entry, past) = (angle.floor_mod(65_536) / 256, angle.floor_mod(256))
  (sines[entry] * (256 - past) + sines[(entry + 1) % 256] * past + 128).floor_div(256)
}

// Whether this is the table's value at `angle`, and its value a quarter turn later.
pub spec fn Rotation.is_read_from(self, sines: SineTable, angle: u16) -> Bool {
  @sine == reading(sines, angle) and @cosine == reading(sines, angle + 16_384)
}

// The table check, with its figures as NOTES.md gives them.
pub spec fn passes_check(sines: SineTable, angle: u16) -> Bool {
  (sine, cosine) = (reading(sines, angle), reading(sines, angle + 16_384))
  has_length = 32_440 * 32_440 <= sine * sine + cosine * cosine <= 32_772 * 32_772
  has_zeros = -32 <= sines[0] <= 32 and -32 <= sines[128] <= 32
  has_peaks = sines[64] >= 32_440 and sines[192] <= -32_440
  has_length and has_zeros and has_peaks and 804 - 32 <= sines[1] <= 804 + 32
}

// Returns none if the table isn't one turn of a sine wave, as far as its landmarks and its entries
// for this angle show.
pub fn Rotation.at(angle: u16, sines: SineTable) -> Rotation? {
  claim (result is not none) == passes_check(sines, angle)
  claim if result is some(rotor) { rotor.is_read_from(sines, angle) }

  if not has_landmarks(sines) { return none }

  sine = interpolate(sines, angle)
  cosine = interpolate(sines, angle +% quarter_turn)
  length_squared = sine * sine + cosine * cosine
  if not (shortest * shortest <= length_squared <= longest * longest) { return none }
  Rotation { sine, cosine }
}

// Any shifted wave has the right length at every angle, though a cosine would turn the torque into
// flux, and a negated sine would reverse it. These entries fix the wave's phase and its frequency.
fn has_landmarks(sines: SineTable) -> Bool {
  is_near(sines[0], 0)
    and is_near(sines[1], first_step)
    and is_near(sines[128], 0)
    and sines[64] >= shortest
    and sines[192] <= -shortest
}

fn is_near(entry: i16, wanted: i16) -> Bool { -slack <= Int(entry) - wanted <= slack }

// The angle's high byte picks an entry, and its low byte says how far to go toward the next one.
fn interpolate(sines: SineTable, angle: u16) -> Sine {
  claim result == reading(sines, angle)

  index = Int(angle >> 8)
  fraction = Int(angle & 255)
  before = Int(sines[index])
  after = Int(sines[(index + 1) % table_size])
  before + (((after - before) * fraction + 128) >> 8)
}
