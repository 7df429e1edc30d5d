// A made town as a line of text. It's the end of the town's link, and the name that it's saved by.
import bytes
import codec
import crc
import ./made_town { MadeTown }
import ./sketch { Sketch }

const checksum_size = 8

// Without the checksum, one wrong letter could give another town.
pub fn code_of(made: MadeTown) -> Text {
  packed = bytes.encode(made.sketch)
  codec.base64_with(packed, codec.base64_url_safe) + crc.crc32(0, packed).hex(checksum_size)
}

pub fn town_in(code: Str) -> MadeTown? {
  // So a town has just one code, and can't be added twice.
  claim if result is some(made) { code_of(made) == code }

  if code.size < checksum_size { return none }
  body = code.bytes[..code.size - checksum_size]
  packed = try codec.from_base64_exact(body, codec.base64_url_safe)
  made = try MadeTown.of(try bytes.try_decode<Sketch>(packed))
  if code_of(made) == code { made } else { none }
}

// A code gives exactly the town that was finished, so towns that differ have different codes.
pub proof fn reads_back(made: MadeTown) { claim town_in(code_of(made)) == made }
