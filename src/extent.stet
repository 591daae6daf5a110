// Tells which bytes of a WAV file are its sound, by the size that its header states for that.

pub type StatedSize =
  | exactly(Size)
  | zero     // There's no sound, or else the recorder lost power before it filled in the size.
  | unknown  // A program that writes to a pipe can't go back to fill it in.

// Follows a file from where its sound begins.
pub type Extent {
  pub readonly stated: StatedSize,
  to_come: Size = 0,  // The bytes that an exact size still lacks.
  pub readonly tail: Tail = Tail {},
  pub readonly given: ProofOnly<Given> = proof_only(Given { bytes: 0 }),
}
  claim @given.bytes >= 0
  claim if @stated is :exactly(size) { @to_come == max(size - @given.bytes, 0) }

// All the bytes so far. In a spec type, a count can't overflow.
pub spec data Given { bytes: Int }

// How many of the bytes so far may be sound.
pub spec fn Extent.kept(self) -> Int {
  if @stated is :exactly(size) { min(@given.bytes, size) } else { @given.bytes }
}

pub fn Extent.new(size: u32) -> Extent {
  claim (result.stated is :zero) == (size == 0)
  claim (result.stated is :unknown) == (size == 0xffff_ffff)
  claim if result.stated is :exactly(stated) { stated == size }
  claim result.given.bytes == 0

  match size {
    0 => Extent { stated: :zero }
    0xffff_ffff => Extent { stated: :unknown }
    else => Extent { stated: :exactly(size), to_come: size, tail: Tail { to_skip: size % 2 } }
  }
}

// Returns how many of these bytes may be sound. Those come first.
pub fn Extent.add(edit self, bytes: [u8]) -> Size {
  @given = proof_only(Given { bytes: @given.bytes + bytes.size })
  match @stated {
    :exactly(_) => {
      count = min(@to_come, bytes.size)
      @to_come -= count
      @tail.add(bytes[count..])
      count
    }
    :zero => {
      @tail.add(bytes)
      bytes.size
    }
    :unknown => bytes.size
  }
}

// Sound can begin like a chunk, so what follows a size of 0 isn't known to be sound until it can no
// longer be tags.
pub fn Extent.may_be_tags(self) -> Bool { @stated is :zero and not @tail.is_other }

// How a whole file compares with its stated size.
pub type Verdict =
  | correct
  | only_tags  // It was right to state 0.
  | unfinished
  | goes_on       // Something other than whole chunks follows its sound.
  | splits_frame  // It has all of a size that isn't whole frames.

// Ask this at the end of the file.
pub fn Extent.verdict(self, has_part_of_frame: Bool) -> Verdict {
  match @stated {
    :exactly(_) if @to_come > 0 => :unfinished
    :exactly(_) if has_part_of_frame => :splits_frame
    :exactly(_) => if @tail.is_only_chunks() { :correct } else { :goes_on }
    :zero => if @tail.is_only_chunks() { :only_tags } else { :unfinished }
    :unknown => if has_part_of_frame { :unfinished } else { :correct }
  }
}

// What follows the sound, which should be whole chunks, such as tags.
pub type Tail {
  to_skip: Size = 0,      // The rest of a chunk, and the byte that pads an odd one.
  header: List<u8> = [],  // The start of the next.
  is_other: Bool = false,
}

fn Tail.add(edit self, bytes: [u8]) {
  for byte in bytes {
    if @is_other { return }
    if @to_skip > 0 {
      @to_skip -= 1
      continue
    }

    @header.push(byte)
    if @header.size == 8 {
      @is_other = not is_chunk_name(@header[..4])
      @to_skip = Int(@header.load_le32(4)).round_up(2)
      @header.clear()
    }
  }
}

// Some programs don't pad the last one.
pub fn Tail.is_only_chunks(self) -> Bool { not @is_other and @header.is_empty() and @to_skip <= 1 }

// "RIFF" would be the start of a second file.
fn is_chunk_name(name: [u8]) -> Bool {
  name.all(byte => byte is ' '..='~') and name != "RIFF".bytes
}
