// The older C encoder and decoder, in legacy/. legacy.c answers this port with them.

import ./frames { Frame, frame_size }

pub port Legacy {
  // Returns the frames' bytes, one frame after another.
  encode(frames: [Frame]) readonly -> List<u8>

  // Corrects one frame's checksum, so that a test can send segments that aren't digits.
  seal(edit bytes: [u8]) readonly
    require bytes.size == frame_size

  // Decodes each 15 bytes as a frame, or as none if they aren't one.
  decode(bytes: [u8]) readonly -> List<Frame?>
    require bytes.size % frame_size == 0
    guarded claim result.size == bytes.size / frame_size
}
