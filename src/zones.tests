import time

// Makes a TZif file that has one offset and no changes.
pub fn fixed(name: Str, offset: Duration) -> List<u8> {
  var file = copy "TZif".bytes
  file.grow_by(32, 0)
  for number in [1, name.size + 1, offset.seconds()] { file.put_be32(u32.wrap(number)) }
  file + [0, 0] + name.bytes + [0]
}

// Makes a TZif file for Berlin that has just one change, to summer time on 2027-03-28.
pub fn berlin() -> List<u8> {
  var file = copy "TZif".bytes
  file.grow_by(28, 0)
  names = concat(["CET", [0], "CEST", [0]])
  change = time.parse("2027-03-28T01:00:00Z") else panic("not a time")
  for number in [1, 2, names.size, change.seconds()] { file.put_be32(u32(number)) }
  file.push(1)  // The change is to the second offset.
  file.extend(concat([u32(3600).be_bytes(), [0, 0]]))
  file.extend(concat([u32(7200).be_bytes(), [1, 4]]))
  file + names
}
