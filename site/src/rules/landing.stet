// The rules of one bounce. A creek is a row of spots that are one unit apart. The near bank is
// below spot 0, and the far bank begins where the row ends.

pub const longest_stride = 6

// The child starts this far up the near bank, which leaves room for a run-up.
pub const start_spot = -4

pub type Stride = Int where 0 <= it <= longest_stride

// The three timing windows of a landing, in the order in which they open.
pub table Press | change: Int {
  early         | -1
  square        | 0
  late          | 1
}

pub table Ground | can_bear_weight: Bool {
  bank           | true
  stone          | true
  moss           | true
  sunken         | false
  water          | false
}

// The whole game at the moment when the pogo stick comes down. `stride` is the length of the bounce
// that led here, and `spots` is the creek as it stands now.
pub type Landing {
  pub readonly spots: List<Ground>,
  pub readonly spot: Int,
  pub readonly stride: Stride,
  pub readonly has_lunch: Bool,
}
  claim -longest_stride <= @spot < @spots.size + longest_stride
  claim if @spot >= @spots.size { @has_lunch }

// Whether the child is on the near bank, at rest and without the lunchbox.
pub spec fn Landing.is_start(self) -> Bool { @spot < 0 and @stride == 0 and not @has_lunch }

// Every trip begins with the child bouncing on the spot.
pub fn Landing.first(take spots: List<Ground>) -> Landing {
  claim result.is_start() and result.spots == spots

  Landing { spots, spot: start_spot, stride: 0, has_lunch: false }
}

pub fn Landing.ground_at(self, spot: Int) -> Ground {
  if 0 <= spot < @spots.size { @spots[spot] } else { :bank }
}

pub fn Landing.is_splash(self) -> Bool {
  claim result == (0 <= @spot < @spots.size and @spots[@spot] is :water | :sunken)

  not @ground_at(@spot).can_bear_weight
}

pub fn Landing.is_home(self) -> Bool { @has_lunch and @spot < 0 }

pub fn Landing.is_final(self) -> Bool { @is_splash() or @is_home() }

// How many spots the child can land on, counting those on both banks.
pub spec fn Landing.width_with_banks(self) -> Int { @spots.size + 2 * longest_stride }

// How far the child may still have to go, to the back of the far bank and then home.
pub spec fn Landing.distance_left(self) -> Int {
  claim 0 <= result <= 2 * @width_with_banks()

  if @has_lunch { @spot + longest_stride } else { 2 * @width_with_banks() - longest_stride - @spot }
}

// This is 1 on the way out, and -1 on the way back.
pub fn Landing.heading(self) -> Int {
  if @has_lunch { -1 } else { 1 }
}

pub fn Landing.stride_after(self, press: Press) -> Stride {
  (@stride + press.change).clamp(0, longest_stride)
}

// Returns the next landing. A mossy stone sinks as the child leaves it. The first landing on the
// far bank collects the lunchbox, and turns the child round without changing the stride.
pub fn Landing.bounce(self, press: Press) -> Landing {
  claim never panics
  claim if @is_final() { identical(result, self) }

  // A stride changes by at most one, and it's exactly how far the child travels, out or back.
  claim (result.stride - @stride).abs() <= 1
  claim if not @is_final() {
    result.spot == if @has_lunch { @spot - result.stride } else { @spot + result.stride }
  }

  // Early shortens it, square keeps it and late lengthens it, as far as the spring allows.
  claim if not @is_final() {
    result.stride == match press {
      :early => max(@stride - 1, 0)
      :square => @stride
      :late => min(@stride + 1, longest_stride)
    }
  }

  // The mossy stone that the child leaves sinks, and nothing else in the creek ever changes.
  claim result.spots.size == @spots.size
  claim every spot in 0..@spots.size {
    result.spots[spot]
      == if spot == @spot and @spots[spot] == :moss { :sunken } else { @spots[spot] }
  }

  // The lunchbox can only be had from the far bank, and is never dropped.
  claim result.has_lunch == (@has_lunch or result.spot >= @spots.size)

  if @is_final() { return self }

  var spots = copy @spots
  if @ground_at(@spot) == :moss { spots[@spot] = :sunken }
  stride = @stride_after(press)
  spot = @spot + @heading() * stride
  Landing { spots, spot, stride, has_lunch: @has_lunch or spot >= @spots.size }
}

// The stretch between two neighboring spots that can bear weight.
pub data Gap { from: Int, to: Int }

pub fn Gap.length(self) -> Int { @to - @from }

// Returns the gaps from bank to bank. When a stone sinks, the gaps on each side of it become one.
pub fn Landing.gaps(self) -> List<Gap> {
  claim result.size > 0 and result[0].from == -1 and result[result.size - 1].to == @spots.size
  claim every i in 1..result.size { result[i].from == result[i - 1].to }
  claim every gap in result {
    gap.from < gap.to
      and @ground_at(gap.to).can_bear_weight
      and every spot in gap.from + 1..gap.to { not @ground_at(spot).can_bear_weight }
  }

  var gaps = List<Gap>(), from = -1
  for to in 0..=@spots.size {
    if not @ground_at(to).can_bear_weight { continue }
    gaps.push(Gap { from, to })
    from = to
  }

  gaps
}

// The same landing in a creek where no stone has ever been mossy.
pub fn Landing.without_moss(self) -> Landing {
  claim result.spot == @spot and result.stride == @stride and result.has_lunch == @has_lunch
  claim result.spots.size == @spots.size
  claim every spot, ground in result.spots {
    ground is not :moss | :sunken and (ground == :water) == (@spots[spot] == :water)
  }

  spots = @spots.map(ground => if ground is :moss | :sunken { Ground.stone } else { ground })
  Landing { ..self, spots }
}

pub fn Landing.spots_with(self, wanted: Ground) -> List<Int> {
  claim result.size <= @spots.size
  claim every spot: Int { result.has(spot) == (@spots.get(spot) == some(wanted)) }

  var found = List<Int>()
  for spot, ground in @spots {
    if ground == wanted { found.push(spot) }
  }

  found
}

// What could be done to a stone, to give a way home where there's none.
pub table Remedy | from: Ground | to: Ground {
  raise          | :sunken      | :moss
  make_bare      | :moss        | :stone
}

// The same landing with the remedy used on these stones, wherever it suits them.
pub fn Landing.with_remedy(self, remedy: Remedy, stones: [Int]) -> Landing {
  claim result.spot == @spot and result.stride == @stride and result.has_lunch == @has_lunch
  claim result.spots.size == @spots.size

  // This doesn't read the table, so a slip there can't change what the other claims mean.
  claim every spot, ground in @spots {
    result.spots[spot] == match remedy {
      :raise => if ground == :sunken and stones.has(spot) { :moss } else { ground }
      :make_bare => if ground == :moss and stones.has(spot) { :stone } else { ground }
    }
  }

  var spots = copy @spots
  for spot, ground in @spots {
    if ground == remedy.from and stones.has(spot) { spots[spot] = remedy.to }
  }

  Landing { ..self, spots }
}

// Reads a creek that's drawn with `o` for a stone, `m` for a mossy one and `.` for water.
pub fn spots_from(drawing: Str) -> List<Ground> {
  drawing.bytes.map(mark => match mark {
    'o' => Ground.stone
    'm' => Ground.moss
    '.' => Ground.water
    else => panic("a creek is drawn with o, m and dots")
  })
}
