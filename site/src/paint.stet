// Questions about a heap of grains.
import shading { fract }
import ./ledger { Paint }
import ./spectrum { Hue, hue_count }

pub const empty: Paint = [0; hue_count]

pub fn size(paint: Paint) -> Int { paint.sum(count => Int(count)) }

pub fn together(one: Paint, other: Paint) -> Paint {
  claim every k in 0..hue_count { result[k] == one[k] + other[k] }

  var sum = one
  for k in 0..hue_count { sum[k] += other[k] }
  sum
}

pub fn without(whole: Paint, part: Paint) -> Paint {
  claim every k in 0..hue_count { result[k] == whole[k] - part[k] }

  var rest = whole
  for k in 0..hue_count { rest[k] -= part[k] }
  rest
}

// No hue has fewer grains than it had.
pub spec fn has_kept(now: Paint, before: Paint) -> Bool {
  every k in 0..hue_count { now[k] >= before[k] }
}

// The hue of one grain, when they're numbered from 0 in order from red to violet.
pub fn hue_of_grain(paint: Paint, number: Size) -> Hue? {
  claim if result is some(hue) { paint[Int(hue)] > 0 }
  claim if result is some(hue) {
    paint[..Int(hue)].sum() <= number < paint[..Int(hue) + 1].sum()
  }

  claim (result is none) == (number >= paint.sum())

  var rest = number
  for hue in Hue.all {
    if rest < paint[Int(hue)] { return hue }
    rest -= paint[Int(hue)]
  }

  none
}

// The hue to take next. Taking a heap grain by grain in this order keeps its proportions.
pub fn next_hue(paint: Paint) -> Hue? {
  claim if result is some(hue) { paint[Int(hue)] > 0 }
  claim (result is none) == (size(paint) == 0)

  left = size(paint)
  if left == 0 { return none }

  // Stepping by the square root of 2, less 1, spreads any run of grains evenly over the heap. The
  // golden ratio would too, but `motion.lane_for` uses that, and each hue would keep to one lane.
  // 985 steps come to 408.0008, so the count can start again there, before an F32 gets coarse.
  share = fract(F32(left % 985) * 0.414214)
  hue_of_grain(paint, (share * F32(left)).to_int_clamped(0, left - 1))
}

expect hue_of_grain([2, 0, 1, 0, 0, 0, 0, 0, 0, 0, 0, 0], 1) == :red
expect hue_of_grain([2, 0, 1, 0, 0, 0, 0, 0, 0, 0, 0, 0], 2) == :orange
expect hue_of_grain([2, 0, 1, 0, 0, 0, 0, 0, 0, 0, 0, 0], 3) is none
