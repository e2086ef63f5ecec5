// Makes a TZif file that has one offset and no changes.
pub fn fixed(name: Str, offset: Duration) -> List<u8> {
  var file = copy "TZif".bytes
  file.grow_by(32, 0)
  for number in [1, name.size + 1, offset.seconds()] { file.put_be32(u32.wrap(number)) }
  file + [0, 0] + name.bytes + [0]
}
