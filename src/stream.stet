// Finds the valid frames in a saved stream, and compares each with the old decoder's reading of it.

import ./frames { Frame, frame_size }
import ./legacy { Legacy }

// The old decoder is in another process, so it's given many frames at a time.
const frames_per_batch = 4096

pub data Summary {
  valid_frames: Size = 0,
  unreadable_frames: Size = 0,     // These are valid, but some segments make no digit.
  half_updated_frames: Size = 0,   // These look whole, but their neighbours show that they aren't.
  damaged_bytes: Size = 0,         // These belong to no valid frame.
  disagreements: List<Size> = [],  // Where each frame that the decoders read differently begins.
}

// No byte is known to belong to a frame until it has been read.
pub fn Summary.unread(bytes: [u8]) -> Summary { Summary { damaged_bytes: bytes.size } }

pub data Found { at: Size, frame: Frame }

// The valid frame that begins at this byte, if there is one.
pub spec fn frame_at(bytes: [u8], at: Int) -> Frame? {
  opaque
  if 0 <= at <= bytes.size - 15 { frames.decode(bytes[at..at + 15]) } else { none }
}

// The same, unless the decoders disagreed on it.
pub spec fn agreed_at(bytes: [u8], disagreements: [Size], at: Int) -> Frame? {
  if any listed in disagreements { listed == at } { none } else { frame_at(bytes, at) }
}

// Whether the old decoder was given the frame at this byte, and agreed or didn't.
spec fn old_decoder_said(bytes: [u8], at: Int, agrees: Bool) -> Bool {
  any Legacy.decode(given) returned answers {
    any index in 0..answers.size {
      is_frame_of(given, index, bytes, at) and (answers[index] == frame_at(bytes, at)) == agrees
    }
  }
}

spec fn is_frame_of(given: [u8], index: Int, bytes: [u8], at: Int) -> Bool {
  0 <= at <= bytes.size - 15
    and 0 <= index * 15 <= given.size - 15
    and given[index * 15..index * 15 + 15] == bytes[at..at + 15]
}

// Whether every valid frame in a range was compared, and is listed just if the decoders differed.
pub spec fn all_compared(bytes: [u8], disagreements: [Size], start: Int, end: Int) -> Bool {
  every at in start..end {
    if frame_at(bytes, at) is not none {
      old_decoder_said(bytes, at, agreed_at(bytes, disagreements, at) is not none)
    }
  }
}

// Returns the next valid frames from `at` on, and moves `at` past them.
fn next_batch(bytes: [u8], edit at: Size) -> List<Found> {
  claim at >= old at
  claim every found in result {
    old at <= found.at < at and frame_at(bytes, found.at) == found.frame
  }

  claim is_in_order(result)
  claim every start in old at..at {
    if frame_at(bytes, start) is not none {
      any found in result { found.at == start }
    }
  }

  var batch = List<Found>()
  while batch.size < frames_per_batch and at <= bytes.size - frame_size {
    if frames.decode(bytes[at..at + frame_size]) is some(frame) {
      // No frame begins inside this one, since only a frame's first byte has its top bit set.
      prove every inside in at + 1..at + 15 { frame_at(bytes, inside) is none }

      batch.push(Found { at, frame })
      at += frame_size
    } else {
      at += 1
    }
  }

  batch
}

pub spec fn is_in_order(batch: [Found]) -> Bool {
  every later in 0..batch.size {
    every earlier in 0..later { batch[earlier].at < batch[later].at }
  }
}

fn bytes_of(bytes: [u8], batch: [Found]) -> List<u8> {
  claim every index, found in batch { is_frame_of(result, index, bytes, found.at) }

  var joined = List<u8>()
  for found in batch { joined.extend(bytes[found.at..found.at + frame_size]) }

  joined
}

// Returns the next frames from `at` on that both decoders agree on, and moves `at` past them.
pub fn next_agreed(bytes: [u8], edit at: Size, edit summary: Summary) -> List<Found> {
  proved require every listed in summary.disagreements { listed < at }
  claim at >= old at and every listed in summary.disagreements { listed < at }
  claim every start in 0..old at {
    agreed_at(bytes, summary.disagreements, start)
      == agreed_at(bytes, old summary.disagreements, start)
  }

  claim is_in_order(result)
  claim every found in result {
    old at <= found.at < at and agreed_at(bytes, summary.disagreements, found.at) == found.frame
  }

  claim every start in old at..at {
    if agreed_at(bytes, summary.disagreements, start) is not none {
      any found in result { found.at == start }
    }
  }

  claim all_compared(bytes, summary.disagreements, old at, at)

  batch = next_batch(bytes, edit at)
  old_frames = Legacy.decode(bytes_of(bytes, batch))

  var agreed = List<Found>()
  for index, found in batch {
    invariant every later in index..batch.size {
      (every listed in summary.disagreements { listed < batch[later].at })
        and every kept in agreed { kept.at < batch[later].at }
    }

    invariant every kept in agreed {
      agreed_at(bytes, summary.disagreements, kept.at) == kept.frame
    }

    summary.valid_frames += 1
    if found.frame.body is :display(display) and display.numbers is none {
      summary.unreadable_frames += 1
    }

    if old_frames[index] == found.frame {
      agreed.push(found)
    } else {
      summary.disagreements.push(found.at)
    }
  }

  summary.damaged_bytes = bytes.size - summary.valid_frames * frame_size
  agreed
}
