// Appeals as earlier programs left them, oldest first. Today's program has to carry each of them
// on, so never change these bytes.
import codec
import server/scenarios { write_file }
import ./inputs { write_acme, write_acme_for_munich }

// Writes the files that the program left when it ignored only the case of A to Z. In that appeal
// Acme offered 1500 for München, and a and b each gave 1000 and were thanked.
pub fn write_appeal_with_ascii_regions() {
  write_acme_for_munich()
  write_journal(
    "0a323138343231333439362031200a0a313132303237373533312031352081abed61c110a1a103df3041"
      + "3a32ab4441636d6519dc05a10677016612b8158c3ba38ffa9b61484dc3bc6e6368656ee0e0001864e00a"
      + "0a323437353432373131382038342081abed62c120fd864318e92be058d85d646367fd1e0004083ea168"
      + "064d61406578616d706c652e6f726700416119e803484dc39c4e4348454ec120fd864318e92be058d85d"
      + "646367fd1e0004083ea168064d62406578616d706c652e6f726700416219e803484dc3bc6e6368656e0a"
      + "0a32373333363535333435203231302081abed61c2c66700c01af40a0a32393236343731333520323338"
      + "2081abed61c2476800c01ecd0a0a363334393037323237203236352081abed61c2c66701c01af40a0a37"
      + "3535313032323530203239322081abed61c2476801c01ecd0a0a31313831373633373638203d3331390a"
  )
}

// Writes the files that the last program before pledges left. In that appeal Acme had a cap of
// 1000, and a gave 1500 and was thanked.
pub fn write_appeal_from_before_pledges() {
  write_acme(1000)
  write_journal(
    "0a323138343231333439362031200a0a313334343535353134372031352081abed61c2e76aa103df3041"
      + "3a32ab4441636d6519e803a10677016612b8158c3ba38ffa9be0e0e0001864e0c0d0900a0a3333363134"
      + "31353830362037382081abed61c120fd864318e92be058d85d646367fd1e0004083ea168064d61406578"
      + "616d706c652e6f726700416119dc05e00a0a31353234383537393036203134332081abed61c2c66700c0"
      + "1af40a0a31363036323131393737203137312081abed61c2476800c01ecd0a0a32343833383034343239"
      + "203d3139390a"
  )
}

// Writes the files that the last program before --thank-within left when it was killed. Acme had a
// cap of 1000, a's 1000 was pending, and b, c and d had each cleared 200 and not been thanked.
pub fn write_appeal_from_before_early_thanks() {
  write_acme(1000)
  write_journal(
    "0a323138343231333439362031200a0a313334343535353134372031352081abed61c2e76aa103df3041"
      + "3a32ab4441636d6519e803a10677016612b8158c3ba38ffa9be0e0e0001864e0c0d0900a0a3333323839"
      + "31383537342037382081abed64c120fd864318e92be058d85d646367fd1e0004083ea168064d61406578"
      + "616d706c652e6f726700416119e803e0c120fd864318e92be058d85d646367fd1e0004083ea168064d62"
      + "406578616d706c652e6f726700416218c8e0c120fd864318e92be058d85d646367fd1e0004083ea16806"
      + "4d63406578616d706c652e6f726700416318c8e0c120fd864318e92be058d85d646367fd1e0004083ea1"
      + "68064d64406578616d706c652e6f726700416418c8e00a0a31393039353035383231203237352081abed"
      + "61c2c66701c01af40a0a32313337353536353638203330332081abed61c2c66702c01af40a0a31303635"
      + "333935313638203333312081abed61c2c66703c01af40a0a313530363132333234203d3335390a"
  )
}

// Writes the files that the last program that worded a thank-you before its first try left when it
// was killed. Acme had a cap of 1000, a's 1000 was pending, and b and c had each cleared 200. Their
// thank-yous had been worded, and not tried.
pub fn write_appeal_with_untried_words() {
  write_acme(1000)
  write_journal(
    "0a323138343231333439362031200a0a313334343535353134372031352081abed61c2e76aa103df3041"
      + "3a32ab4441636d6519e803a10677016612b8158c3ba38ffa9be0e0e0001864e0c0d0900a0a3431393234"
      + "30373639392037382081abed63c120fd864318e92be058d85d646367fd1e0004083ea168064d61406578"
      + "616d706c652e6f726700416119e803e0c120fd864318e92be058d85d646367fd1e0004083ea168064d62"
      + "406578616d706c652e6f726700416218c8e0c120fd864318e92be058d85d646367fd1e0004083ea16806"
      + "4d63406578616d706c652e6f726700416318c8e00a0a33383832343530323732203233312081abed61c2"
      + "c66701c01af40a0a34323234333035333831203235392081abed61c2c66702c01af40a0a333932333435"
      + "39333735203238372081abed61c1f7d7010a0a343131393933373936203331322081abed61c1f7d7020a"
      + "0a31303539343732343938203d3333360a"
  )
}

// Writes the files that the last program with keys by id left when it was killed. Acme had a cap of
// 1000, and ann's gift had cleared. Her thank-you had had a 503.
pub fn write_appeal_with_keys_by_id() {
  write_acme(1000)
  write_journal(
    "0a323138343231333439362031200a0a313334343535353134372031352081abed61c2e76aa103df3041"
      + "3a32ab4441636d6519e803a10677016612b8158c3ba38ffa9be0e0e0001864e0c0d0900a0a3230303534"
      + "353830322037382081abed61c120fd864318e92be058d85d646367fd1e0004083ea168064f616e6e4065"
      + "78616d706c652e6f72670044313030311864e00a0a32383433333231373935203134362081abed61c2c6"
      + "6700c01af40a0a33373537353733393732203d3137340a"
  )
}

fn write_journal(hex: Str) {
  written = codec.from_hex(hex) else panic("that's hex")
  write_file("appeal/journal.0", written + List.filled(69_632 - written.size, u8(0)))
  write_file("appeal/journal.1", "\n{"-".repeat(62)}\n")
}
