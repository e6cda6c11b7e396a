// The CRC-64 that xz uses, for bytes that are read or written in parts, in any order.
import crc

const xz = crc.Crc64.of(0xc96c_5795_d787_0f42)

// Returns a part's share of the whole's checksum, given how many bytes come after it. However the
// whole is divided, its checksum is the `^` of the parts' shares.
pub fn share(part: [u8], after: Size) -> u64 { xz.combine(crc.crc64(0, part), 0, after) }
