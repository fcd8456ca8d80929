// Writes a recording as a WAV file of 16-bit stereo.
import ./recording { Recording }
import ./samples { sample_rate }

const channels = 2
const bytes_per_frame = 2 * channels
const plain_samples = 1

pub fn encode(recording: Recording) -> List<u8> {
  // After its header, the file holds just the recording's samples, left and right by turns.
  claim result.size == 44 + 4 * recording.left.size
  claim every at, left in recording.left {
    holds(result, 44 + 4 * at, left) and holds(result, 46 + 4 * at, recording.right[at])
  }

  chunk("RIFF", concat(["WAVE", chunk("fmt ", format()), chunk("data", frames(recording))]))
}

// Whether two bytes are this sample, in two's complement with the low byte first.
spec fn holds(bytes: [u8], at: Int, sample: Int) -> Bool {
  0 <= at < bytes.size - 1
    and Int(bytes[at]) + 256 * Int(bytes[at + 1])
      == if sample < 0 { sample + 65_536 } else { sample }
}

fn chunk(name: Str, body: [u8]) -> List<u8> {
  var bytes: List<u8> = name.bytes
  bytes.put_le32(u32(body.size))
  bytes.extend(body)
  bytes
}

fn format() -> List<u8> {
  var bytes = List<u8>()
  bytes.put_le16(plain_samples)
  bytes.put_le16(channels)
  bytes.put_le32(sample_rate)
  bytes.put_le32(sample_rate * bytes_per_frame)
  bytes.put_le16(bytes_per_frame)
  bytes.put_le16(8 * bytes_per_frame / channels)
  bytes
}

fn frames(recording: Recording) -> List<u8> {
  var bytes = List<u8>()
  for at, left in recording.left {
    bytes.put_le16(u16.wrap(left))
    bytes.put_le16(u16.wrap(recording.right[at]))
  }

  bytes
}
