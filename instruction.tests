test "each field is where the format says" {
  // (p3) add r1 = r2, -2 ;;
  expect decode(0xffff_fffe_0800_4381) == Instruction {
    operation: :add,
    guard: 3,
    register: 1,
    left: 2,
    constant: -2,
    ends_group: true,
  }

  // (p63) cmp.lt.unc p1, p2 = r31, r4
  expect decode(0x0000_0004_fc20_7f52) == Instruction {
    operation: :cmp_unc,
    relation: :lt,
    guard: 63,
    first: 1,
    second: 2,
    left: 31,
    right: 4,
  }
}

test "a word that means nothing is refused" {
  expect decode(0) fails :unknown_opcode
  expect decode(0x4a) fails :unknown_opcode                     // There's no relation 10.
  expect decode(0x0008_0001) fails :unknown_register            // add r32 = r0, 0
  expect decode(0x0000_0020_8000_4001) fails :unknown_register  // add r1 = r0, r32
  expect decode(0x0010_4001) fails :unused_field                // An add with a second predicate
  expect decode(0x8000_0020) fails :unused_field                // A branch to a register
  expect decode(0x0000_0001_0000_0021) fails :unused_field      // A halt with a target
  expect decode(each(0x01, 0x13)) fails :writes_r0
  expect decode(0x0010_4040) fails :repeated_predicate
}

test "every instruction reads back as it was written" (drawn: Instruction, use_register: Bool) {
  for operation in Operation.all {
    var written = Instruction { operation, guard: drawn.guard, ends_group: drawn.ends_group }
    if operation.kind is :compute | :load | :store { written.register = max(drawn.register, 1) }
    if operation.kind is :compare {
      written.relation = drawn.relation
      written.first = drawn.first
      if drawn.second != drawn.first { written.second = drawn.second }
    }

    if operation.kind is :branch {
      written.constant = drawn.constant
    } else if operation.kind is not :halt {
      written.left = drawn.left
      if use_register { written.right = drawn.right } else { written.constant = drawn.constant }
    }

    expect decode(written.encode()) == written
  }
}
