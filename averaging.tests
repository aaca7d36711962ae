fn conversion(number: Int, microvolts: Int = 0, time_ns: Int = 0) -> ScaledConversion {
  ScaledConversion { channel: 0, number, time_ns, code: 0, microvolts, gain: :x8 }
}

// Returns the samples that these conversions finish.
fn samples_of(size: Averaging, conversions: [ScaledConversion]) -> List<Sample> {
  var averager = Averager(0, size)
  conversions.filter_map(next => averager.add(next))
}

fn mean_uv(levels: [Int]) -> Int {
  conversions = List.filled_by(levels.size, at => conversion(at, levels[at]))
  samples_of(levels.size, conversions)[0].microvolts
}

test "microvolts go to the nearest whole number, and a half goes up" {
  expect mean_uv([0, 1]) == 1 and mean_uv([0, -1]) == 0 and mean_uv([-1, -2]) == -1
  expect mean_uv([0, 0, 1]) == 0 and mean_uv([0, 1, 1]) == 1
  expect mean_uv([0, 0, -1]) == 0 and mean_uv([0, -1, -1]) == -1
}

test "times are rounded down, even at the end of the clock" {
  first_ns = each(0, Int.max_value() - 255)
  conversions = List.filled_by(256, at => conversion(at, 0, first_ns + at))
  expect samples_of(256, conversions).map(sample => sample.time_ns) == [first_ns + 127]
}

test "one conversion's flags and low gain show in its own sample, and in no other" {
  odd = each(4..8)
  flags = each(
    Flags { is_clipped: true },
    Flags { is_uncalibrated: true },
    Flags { is_late: true },
    Flags { is_retaken: true },
  )
  var conversions = List.filled_by(12, at => conversion(at))
  Flags { is_clipped, is_uncalibrated, is_late, is_retaken, .. } = flags
  conversions[odd] = ScaledConversion {
    ..conversions[odd],
    gain: :x2,
    is_clipped,
    is_uncalibrated,
    is_late,
    is_retaken,
  }

  expect samples_of(4, conversions).map(s => (s.number, s.conversions, s.gain, s.flags))
    == [(0, 4, Gain.x8, Flags {}), (1, 4, :x2, flags), (2, 4, :x8, Flags {})]
}

test "losing some conversions makes a sample partial, and losing all makes a gap" {
  samples = samples_of(2, [1, 2, 3, 6, 7, 11].map(number => conversion(number)))
  expect samples.map(s => (s.number, s.conversions, s.flags)) == [
    (0, 1, Flags { is_partial: true }),
    (1, 2, Flags {}),
    (3, 2, Flags { follows_gap: true }),
    (5, 1, Flags { is_partial: true, follows_gap: true }),
  ]
}

test "a sample is cut short by a conversion from a later period" {
  var averager = Averager(0, 4)
  expect not averager.is_cut_short_by(conversion(9))
  expect averager.add(conversion(1, 70)) is none
  expect not averager.is_cut_short_by(conversion(3)) and averager.is_cut_short_by(conversion(4))
  expect averager.finish()
    == Sample { ..conversion(0, 70).to_sample(), flags: Flags { is_partial: true } }
}
