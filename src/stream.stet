// Finds the valid frames in a saved stream, and compares each with the old decoder's reading of it.

import ./frames { Frame, frame_size }
import ./legacy { Legacy }

// The old decoder is in another process, so it's given many frames at a time.
const frames_per_batch = 4096

pub data Summary {
  valid_frames: Size = 0,
  unreadable_frames: Size = 0,     // These are valid frames with a place that isn't a digit.
  damaged_bytes: Size = 0,         // These belong to no valid frame.
  disagreements: List<Size> = [],  // Where each frame that the decoders read differently begins.
}

type Found { at: Size, frame: Frame }

// Returns the next valid frames from `at` on, and moves `at` past them.
fn next_batch(bytes: [u8], edit at: Size) -> List<Found> {
  var batch = List<Found>()
  while batch.size < frames_per_batch and at <= bytes.size - frame_size {
    if frames.decode(bytes[at..at + frame_size]) is some(frame) {
      batch.push(Found { at, frame })
      at += frame_size
    } else {
      at += 1
    }
  }

  batch
}

// Calls `accept`, in order, with each frame that both decoders agree on, and where it begins.
pub fn each_agreed_frame(bytes: [u8], accept: fn(Size, Frame)) -> Summary {
  var summary = Summary {}, at: Size = 0
  loop {
    batch = next_batch(bytes, edit at)
    if batch.is_empty() { break }

    var batch_bytes = List<u8>()
    for found in batch { batch_bytes.extend(bytes[found.at..found.at + frame_size]) }
    old_frames = Legacy.decode(batch_bytes)

    for index, found in batch {
      summary.valid_frames += 1
      if found.frame.body is :display(display) and display.numbers is none {
        summary.unreadable_frames += 1
      }

      if old_frames[index] == found.frame {
        accept(found.at, found.frame)
      } else {
        summary.disagreements.push(found.at)
      }
    }
  }

  summary.damaged_bytes = bytes.size - summary.valid_frames * frame_size
  summary
}
