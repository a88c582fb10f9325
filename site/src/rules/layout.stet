// The stones of a creek that a player builds, and the code that a link or a save has for them.
import ./landing { Ground }

pub const narrowest = 4
pub const widest = 42

pub type Width = Int where narrowest <= it <= widest

// It may or may not have a round trip.
pub type Layout { pub readonly spots: List<Ground> }
  claim narrowest <= @spots.size <= widest
  claim every ground in @spots { ground is :water | :stone | :moss }

pub fn Layout.of(take spots: List<Ground>) -> Layout? {
  claim if result is some(layout) { layout.spots == spots }

  if not (narrowest <= spots.size <= widest) { return none }
  if spots.any(ground => ground is :bank | :sunken) { return none }
  Layout { spots }
}

pub fn Layout.blank() -> Layout { Layout { spots: List.filled(12, Ground.water) } }

// Turns a spot from water to bare, to mossy, to water.
pub fn Layout.turn(edit self, turned: Int) {
  require 0 <= turned < @spots.size
  claim @spots.size == old @spots.size
  claim every spot, ground in old @spots { (@spots[spot] == ground) == (spot != turned) }

  @spots[turned] = match @spots[turned] {
    :water => :stone
    :stone => :moss
    else => :water
  }
}

// Spots come and go at the far end, and new ones are water.
pub fn Layout.resize(edit self, width: Width) {
  claim @spots.size == width
  claim every spot, ground in @spots { ground == ((old @spots).get(spot) else :water) }

  @spots = List.filled_by(width, spot => @spots.get(spot) else :water)
}

// The width, a hyphen and a letter for each spot, as in "4-wwsw".
pub fn Layout.code(self) -> Text {
  claim is_code_of(result, @spots)

  var letters = ""
  for ground in @spots { letters.push(letter_of(ground)) }
  "{@spots.size}-{letters}"
}

pub spec fn is_code_of(code: Str, spots: [Ground]) -> Bool {
  code.bytes == "{spots.size}-".bytes + spots.map(letter_of)
}

// Why a code gives no creek to play.
pub type Flaw = malformed | outside_widths | no_round_trip

pub fn Layout.read(code: Str) -> Layout {
  claim if succeeds { is_code_of(code, result.spots) }

  (width, some(letters)) = code.cut('-') else fail Flaw.malformed
  if width != "{letters.size}" { fail Flaw.malformed }
  var spots = List<Ground>()
  for letter in letters.bytes { spots.push(ground_of(letter) else fail Flaw.malformed) }
  Layout.of(spots) else fail Flaw.outside_widths
}

table letter_of(ground: Ground) -> u8 {
  :stone => 's'
  :moss  => 'm'
  else   => 'w'
}

table ground_of(letter: u8) -> Ground? {
  'w'  => :water
  's'  => :stone
  'm'  => :moss
  else => none
}

// Stars are filed under codes, so two layouts must never share one.
pub proof fn codes_tell_layouts_apart(a: Layout, b: Layout, code: Str) {
  require is_code_of(code, a.spots) and is_code_of(code, b.spots)
  claim a == b
}
