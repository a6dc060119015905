part of spelling

proof fn plain_name_spells_itself(name: [u8]) {
  require not name.has('\\')
  claim name_spelled_by(name) == some(name)
}

proof fn spellings_join(left: [u8], right: [u8]) {
  claim if name_spelled_by(left) is some(start) and name_spelled_by(right) is some(end) {
    name_spelled_by(left + right) == some(start + end)
  }
}
