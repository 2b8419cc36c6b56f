// Writes a picture as a PNG file, without compressing it.

import colorwheel { Picture }
import crc

const signature: [u8] = [0x89, 'P', 'N', 'G', '\r', '\n', 0x1a, '\n']
const max_block_size = 0xffff

// A picture's levels are linear, and a monitor's aren't.
const for_monitor: List<u8> = List.filled_by(256, level => {
  u8((255.0 * (F64(level) / 255.0).pow(1.0 / 2.2)).round().to_int_clamped(0, 255))
})

pub fn encode(picture: Picture) -> List<u8> {
  var header = List<u8>()
  header.put_be32(u32(picture.width))
  header.put_be32(u32(picture.height))
  header.extend([8, 2, 0, 0, 0])  // It has 8 bits each of red, green and blue, and no interlacing.

  var rows = List<u8>()
  for row in picture.rgb_bytes().chunks(3 * picture.width) {
    rows.push(0)  // The row has no filter.
    rows.append(row.map(level => for_monitor[level]))
  }

  concat([signature, chunk("IHDR", header), chunk("IDAT", zlib_stored(rows)), chunk("IEND", [])])
}

fn chunk(kind: Str, body: [u8]) -> List<u8> {
  checked = concat([kind, body])
  concat([u32(body.size).be_bytes(), checked, crc.crc32(0, checked).be_bytes()])
}

fn zlib_stored(bytes: [u8]) -> List<u8> {
  var stream: List<u8> = [0x78, 0x01]
  for start in 0..=bytes.size by max_block_size {
    block = bytes[start..].first_items(max_block_size)
    stream.push(if block.size < max_block_size { 1 } else { 0 })  // 1 marks the last block.
    stream.put_le16(u16(block.size))
    stream.put_le16(~u16(block.size))
    stream.extend(block)
  }

  stream.put_be32(adler32(bytes))
  stream
}

fn adler32(bytes: [u8]) -> u32 {
  var low = 1, high = 0
  for byte in bytes {
    low = (low + byte) % 65_521
    high = (high + low) % 65_521
  }

  u32((high << 16) | low)
}
