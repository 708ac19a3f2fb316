// One instruction, and the 64-bit word that holds it.
//
//   bits  0..6    opcode. A comparison adds its relation's number to it
//   bit   7       set on the last instruction of a group
//   bits  8..13   guard
//   bits 14..19   the register that's written or stored, or a comparison's first predicate
//   bits 20..25   a comparison's second predicate
//   bits 26..30   the left operand, which is a register
//   bit  31       set if the right operand is a register
//   bits 32..63   the right operand: a register's number, a signed constant or a branch's target
//
// Fields that an instruction doesn't use must be zero.

import ./layout

pub const register_count = 32
pub const predicate_count = 64

pub type Register = u8 where it < register_count
pub type Predicate = u8 where it < predicate_count

pub type Kind = compute | load | store | compare | branch | halt

// `width` is how many bytes a load or store moves. One that steps has its address in the left
// operand alone, and adds the right to it. One that doesn't step names the form of it that does.
pub table Operation | opcode: u8 | kind: Kind | width: Int | steps: Bool | stepping: Operation? {
  add               | 0x01       | :compute   | 0          | false       | none
  sub               | 0x02       | :compute   | 0          | false       | none
  mul               | 0x03       | :compute   | 0          | false       | none
  div               | 0x04       | :compute   | 0          | false       | none
  rem               | 0x05       | :compute   | 0          | false       | none
  bit_and           | 0x06       | :compute   | 0          | false       | none
  bit_or            | 0x07       | :compute   | 0          | false       | none
  xor               | 0x08       | :compute   | 0          | false       | none
  shl               | 0x09       | :compute   | 0          | false       | none
  shr               | 0x0a       | :compute   | 0          | false       | none
  sar               | 0x0b       | :compute   | 0          | false       | none
  ld1               | 0x10       | :load      | 1          | false       | :ld1_step
  ld2               | 0x11       | :load      | 2          | false       | :ld2_step
  ld4               | 0x12       | :load      | 4          | false       | :ld4_step
  ld8               | 0x13       | :load      | 8          | false       | :ld8_step
  ld1_step          | 0x14       | :load      | 1          | true        | none
  ld2_step          | 0x15       | :load      | 2          | true        | none
  ld4_step          | 0x16       | :load      | 4          | true        | none
  ld8_step          | 0x17       | :load      | 8          | true        | none
  st1               | 0x18       | :store     | 1          | false       | :st1_step
  st2               | 0x19       | :store     | 2          | false       | :st2_step
  st4               | 0x1a       | :store     | 4          | false       | :st4_step
  st8               | 0x1b       | :store     | 8          | false       | :st8_step
  st1_step          | 0x1c       | :store     | 1          | true        | none
  st2_step          | 0x1d       | :store     | 2          | true        | none
  st4_step          | 0x1e       | :store     | 4          | true        | none
  st8_step          | 0x1f       | :store     | 8          | true        | none
  br                | 0x20       | :branch    | 0          | false       | none
  halt              | 0x21       | :halt      | 0          | false       | none
  cmp               | 0x40       | :compare   | 0          | false       | none
  cmp_unc           | 0x50       | :compare   | 0          | false       | none
  cmp_and           | 0x60       | :compare   | 0          | false       | none
  cmp_or            | 0x70       | :compare   | 0          | false       | none
}

// The order gives each relation its number in the opcode. The last four are unsigned.
pub type Relation = eq | ne | lt | le | gt | ge | ltu | leu | gtu | geu

// The right operand is `right` plus `constant`. Only one of them is in use, and r0 is always zero,
// so the core needn't ask `right_is_register` which.
pub data Instruction {
  operation: Operation,
  guard: Predicate = 0,
  register: Register = 0,
  first: Predicate = 0,
  second: Predicate = 0,
  relation: Relation = :eq,
  left: Register = 0,
  right_is_register: Bool = false,
  right: Register = 0,
  constant: i32 = 0,
  ends_group: Bool = false,
}

// A branch reads its constant as unsigned.
pub fn Instruction.target(self) -> Size { u32.wrap(@constant) }

pub table Flaw       | description: Str {
  unknown_opcode     | "the opcode is unknown"
  unknown_register   | "there's no such register"
  unused_field       | "a field that it doesn't use isn't zero"
  writes_r0          | "r0 can't be written"
  repeated_predicate | "a comparison can't write one predicate twice"
  loads_its_pointer  | "a load can't write the register that it steps"
}

// Says why the core can't run this instruction, if it can't.
pub fn Instruction.flaw(self) -> Flaw? {
  kind = @operation.kind
  has_register = kind is :compute | :load | :store
  has_operands = has_register or kind is :compare

  if not has_register and @register != 0 { return :unused_field }
  if kind is not :compare and (@first != 0 or @second != 0 or @relation != :eq) {
    return :unused_field
  }

  if not has_operands and (@left != 0 or @right_is_register) { return :unused_field }
  if not @right_is_register and @right != 0 { return :unused_field }
  if (kind is :halt or @right_is_register) and @constant != 0 { return :unused_field }
  if kind is :compute | :load and @register == 0 { return :writes_r0 }
  if @operation.steps and @left == 0 { return :writes_r0 }
  if @operation.steps and kind is :load and @register == @left { return :loads_its_pointer }
  if @first == @second and @first != 0 { return :repeated_predicate }
  none
}

pub fn Instruction.encode(self) -> u64 {
  proved require @flaw() is none

  claim layout.means(result, self)

  operand = if @right_is_register { u32(@right) } else { u32.wrap(@constant) }
  (u64(@operation.opcode) + u64(Int(@relation)))
    | (u64(Int(@ends_group)) << 7)
    | (u64(@guard) << 8)
    | (u64(@register | @first) << 14)
    | (u64(@second) << 20)
    | (u64(@left) << 26)
    | (u64(Int(@right_is_register)) << 31)
    | (u64(operand) << 32)
}

pub fn decode(word: u64) -> Instruction fails Flaw {
  claim succeeds == layout.is_instruction(word)
  claim if fails Flaw(reason) { layout.has_flaw(word, reason) }
  claim if succeeds { result.flaw() is none }
  claim if succeeds { layout.means(word, result) }

  opcode = u8(word & 0x7f)
  relation_number = if opcode >= Operation.cmp.opcode { opcode & 0x0f } else { 0 }
  operation = Operation.all.first_where(known => known.opcode == opcode - relation_number)
    else fail Flaw.unknown_opcode

  var instruction = Instruction {
    operation,
    relation: Relation.all.get(relation_number) else fail Flaw.unknown_opcode,
    ends_group: ((word >> 7) & 1) == 1,
    guard: u8((word >> 8) & 63),
    second: u8((word >> 20) & 63),
    left: u8((word >> 26) & 31),
    right_is_register: ((word >> 31) & 1) == 1,
  }

  if operation.kind is :compare {
    instruction.first = u8((word >> 14) & 63)
  } else {
    instruction.register = register_numbered((word >> 14) & 63)
  }

  if not instruction.right_is_register {
    instruction.constant = i32.wrap(word >> 32)
  } else {
    if operation.kind is :branch | :halt { fail Flaw.unused_field }
    instruction.right = register_numbered(word >> 32)
  }

  if instruction.flaw() is some(flaw) { fail flaw }
  instruction
}

fn register_numbered(number: u64) -> Register fails Flaw {
  if number >= register_count { fail Flaw.unknown_register }
  u8(number)
}
