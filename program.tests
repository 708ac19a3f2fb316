const add = u64(0x4001)  // add r1 = r0, 0
const stop = u64(0x80)

fn branch_to(target: i32) -> u64 { (u64(u32.wrap(target)) << 32) | 0x20 | stop }

fn bytes_of(words: [u64]) -> List<u8> {
  var bytes = List<u8>()
  for word in words { bytes.put_le64(word) }
  bytes
}

fn group_sizes(words: [u64]) -> List<Int> {
  read_groups(bytes_of(words)).map(group => Int(group.slots.size))
}

test "a stop bit ends a group" {
  expect group_sizes([]) == []
  expect group_sizes([add, add | stop, add | stop]) == [2, 1]
}

test "a group has up to six instructions" {
  expect group_sizes([add, add, add, add, add, add | stop]) == [6]
  expect group_sizes([add, add, add, add, add, add, add | stop]) fails :group_too_wide(6)
}

test "a program that stops inside a word or a group is refused" {
  expect read_groups(bytes_of([add | stop, add | stop])[..each(9..16)]) fails :cut_short(1)
  expect group_sizes([add | stop, add]) fails :cut_short(2)
}

test "a bad instruction is refused even if its guard would never be true" {
  expect group_sizes([add | stop, 0x3f00 | stop]) fails :bad_instruction(1, :unknown_opcode)
}

test "of several faults, a partial word is named first, and a bad target last" {
  expect read_groups(bytes_of([0, 0])[..9]) fails :cut_short(1)
  expect group_sizes([branch_to(9), 0, 0]) fails :bad_instruction(1, :unknown_opcode)
  expect group_sizes([branch_to(9), add]) fails :cut_short(2)
  expect group_sizes([branch_to(9), branch_to(9)]) fails :bad_target(0)
}

test "a branch goes to a group or to the end" {
  expect group_sizes([add, branch_to(each(0, 1, 2)), add | stop]) == [2, 1]
  expect group_sizes([add, branch_to(each(-1, 3)), add | stop]) fails :bad_target(1)
}
