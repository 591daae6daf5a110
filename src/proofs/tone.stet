// Why `Voice.add_to` can step a row of samples by adding.
part of tone

// How far a lane's angle moves in one row, and how far that changes in the next.
spec fn Voice.speed_at(self, n: Int) -> u64 { @angle_at(n + width) -% @angle_at(n) }
spec fn Voice.bend_at(self, n: Int) -> u64 { @speed_at(n + width) -% @speed_at(n) }

spec fn Voice.is_lane(self, n: Int, angle: u64, speed: u64, bend: u64) -> Bool {
  opaque

  claim if result { angle == @angle_at(n) }

  0 <= n <= 1 << 59 and angle == @angle_at(n) and speed == @speed_at(n) and bend == @bend_at(n)
}

proof fn lane_starts(voice: Voice, n: Int) {
  require 0 <= n <= 1 << 59

  spec angle = voice.angle_at(n)
  spec speed = voice.angle_at(n + width) -% angle

  claim voice.is_lane(n, angle, speed, voice.angle_at(n + 2 * width) -% angle -% speed *% 2)
}

proof fn lane_steps(voice: Voice, n: Int, angle: u64, speed: u64, bend: u64) {
  require n <= 1 << 58, voice.is_lane(n, angle, speed, bend)

  spec twist = voice.cubic *% (6 * width * width * width)

  claim voice.is_lane(n + width, angle +% speed, speed +% bend, bend +% twist)

  bend_is_linear(voice, n)
}

spec fn Voice.unwrapped_angle(self, n: Int) -> Int {
  ((Int(@cubic) * n + Int(@quadratic)) * n + Int(@linear)) * n + Int(@angle)
}

proof fn wrapping_step(a: Int, n: Int, b: u64) {
  claim u64.wrap(a) *% u64.wrap(n) +% b == u64.wrap(a * n + b)
}

proof fn angle_wraps(voice: Voice, n: Int) {
  require 0 <= n <= 1 << 60

  claim voice.angle_at(n) == u64.wrap(voice.unwrapped_angle(n))

  wrapping_step(Int(voice.cubic) * n + Int(voice.quadratic), n, voice.linear)
  wrapping_step(
    (Int(voice.cubic) * n + Int(voice.quadratic)) * n + Int(voice.linear),
    n,
    voice.angle,
  )
}

proof fn bend_is_linear(voice: Voice, n: Int) {
  require 0 <= n <= 1 << 59

  claim voice.bend_at(n + width) == voice.bend_at(n) +% voice.cubic *% (6 * width * width * width)

  // A cubic's third difference is a constant.
  prove voice.unwrapped_angle(n + 3 * width)
      - 3 * voice.unwrapped_angle(n + 2 * width)
      + 3 * voice.unwrapped_angle(n + width)
      - voice.unwrapped_angle(n)
    == Int(voice.cubic) * 6 * width * width * width

  angle_wraps(voice, n)
  angle_wraps(voice, n + width)
  angle_wraps(voice, n + 2 * width)
  angle_wraps(voice, n + 3 * width)
}

proof fn heights_are_near(voice: Voice, n: Int, lane: Int) {
  require 0 <= n <= 1 << 59, 0 <= lane < width
  require voice.half_step <= 1 << 19, voice.progress_at(n) >> 20 <= table_size - width

  claim 0 <= Int(voice.progress_at(n + lane) >> 20) - Int(voice.progress_at(n) >> 20) < width

  prove voice.progress_at(n + lane) == voice.progress_at(n) +% u32(2 * lane) *% voice.half_step
}
