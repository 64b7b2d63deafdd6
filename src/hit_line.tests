// The plain reader in hit_file.tests uses this in place of `parse_line`.
pub fn plain_parse_line(line: [u8]) -> Hit? {
  start = line.find_or_end('#')
  hit = parse_fields(line[..start])
  for at in start..line.size {
    if line[at] == 0 or (line[at] == '\r' and line[at..].any(byte => byte != '\r')) {
      fail Problem.damaged_comment
    }
  }

  hit
}
