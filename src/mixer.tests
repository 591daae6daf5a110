// No test could read this many samples.
pub fn with_room_for_one(format: Format) -> Mixer {
  Mixer { format, sample_count: max_samples - 1 }
}
