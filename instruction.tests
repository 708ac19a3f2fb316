test "each field is where the format says" {
  // (p3) add r1 = r2, -2 ;;
  expect decode(0xffff_fffe_0800_4381) == Instruction {
    operation: :add,
    guard: 3,
    register: 1,
    left: 2,
    constant: -2,
    ends_group: true,
  }

  // (p63) cmp.lt.unc p1, p2 = r31, r4
  expect decode(0x0000_0004_fc20_7f52) == Instruction {
    operation: :cmp_unc,
    relation: :lt,
    guard: 63,
    first: 1,
    second: 2,
    left: 31,
    right_is_register: true,
    right: 4,
  }
}

test "a word that means nothing is refused" {
  expect decode(0) fails :unknown_opcode
  expect decode(0x4a) fails :unknown_opcode                     // There's no relation 10.
  expect decode(0x0008_0001) fails :unknown_register            // add r32 = r0, 0
  expect decode(0x0000_0020_8000_4001) fails :unknown_register  // add r1 = r0, r32
  expect decode(0x0010_4001) fails :unused_field                // An add with a second predicate
  expect decode(0x8000_0020) fails :unused_field                // A branch to a register
  expect decode(0x0000_0001_0000_0021) fails :unused_field      // A halt with a target
  expect decode(each(0x01, 0x13)) fails :writes_r0
  expect decode(0x0010_4040) fails :repeated_predicate
}

test "r0 can't be stepped, or take a stepping load's value" {
  opcode = u64(each(0x14..0x18))
  expect decode(0x4000 | opcode) fails :writes_r0        // ld r1 = [r0], 0
  expect decode(0x4000 | (opcode + 8)) fails :writes_r0  // st [r0] = r1, 0
  expect decode(0x0400_0000 | opcode) fails :writes_r0   // ld r0 = [r1], 0
}

test "of the loads and stores, only a stepping load can't name its pointer twice" {
  opcode = each(0x10..0x20)
  for register in 1..32 {
    for pointer in 1..32 {
      word = u64(opcode | (register << 14) | (pointer << 26))
      if opcode is 0x14..=0x17 and register == pointer {
        expect decode(word) fails :loads_its_pointer
      } else {
        expect decode(word) succeeds
      }
    }
  }
}

// The bits above the opcode that may be set, one at a time, going by README.md's tables. It's none
// for an unknown opcode. A register's number has five bits, so only a comparison can use bit 19.
table usable_bits(opcode: Int) -> u64? {
  0x01..=0x0b or 0x10..=0x1f => 0xffff_ffff_fc07_ff80
  0x20                       => 0xffff_ffff_0000_3f80
  0x21                       => 0x0000_0000_0000_3f80
  0x40..=0x49 or 0x50..=0x59 or 0x60..=0x69 or 0x70..=0x79 => 0xffff_ffff_ffff_ff80
  else                       => none
}

fn is_accepted(word: u64) -> Bool {
  _ = decode(word) catch _ { return false }
  true
}

test "every opcode accepts just the bits that it uses" {
  opcode = each(0..128)
  var word = u64(opcode)
  if opcode <= 0x17 { word |= 0x4000 }                            // Those can't write r0,
  if opcode is 0x14..=0x17 | 0x1c..=0x1f { word |= 0x0800_0000 }  // and those can't step it.

  var accepted = u64(0)
  for place in 7..64 {
    bit = u64(1) << place
    if is_accepted(word | bit) { accepted |= bit }
  }

  expect accepted == (usable_bits(opcode) else 0)
}

test "every instruction reads back as it was written" (drawn: Instruction, use_register: Bool) {
  for operation in Operation.all {
    var written = Instruction { operation, guard: drawn.guard, ends_group: drawn.ends_group }
    if operation.kind is :compute | :load | :store { written.register = max(drawn.register, 1) }
    if operation.kind is :compare {
      written.relation = drawn.relation
      written.first = drawn.first
      if drawn.second != drawn.first { written.second = drawn.second }
    }

    if operation.kind is :branch {
      written.constant = drawn.constant
    } else if operation.kind is not :halt {
      written.left = if operation.steps { max(drawn.left, 1) } else { drawn.left }
      written.right_is_register = use_register
      if use_register { written.right = drawn.right } else { written.constant = drawn.constant }
    }

    if operation.steps and operation.kind is :load and written.register == written.left {
      expect written.flaw() == :loads_its_pointer
      written.left = written.left % 31 + 1
    }

    expect decode(written.encode()) == written
  }
}
