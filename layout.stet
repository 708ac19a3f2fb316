// README.md's tables of opcodes and bits, for the claims on loading. Like rules.stet, none of this
// is compiled, and it calls none of the code that it judges.

import ./instruction { Flaw, Instruction }
import ./program { BadProgram, Group }

// Whether the bytes are whole, valid words, in groups that end, with no branch outside them.
pub spec fn is_program(bytes: [u8]) -> Bool {
  word_count = bytes.size / 8
  not is_cut_short(bytes)
    and (every at in 0..word_count { is_instruction(word_at(bytes, at)) })
    and (every at in 0..word_count { not is_past_a_full_group(bytes, at) })
    and every at in 0..word_count { not branches_outside(bytes, at) }
}

// Whether what the refusal says is true of the instruction that it names.
pub spec fn deserves(bytes: [u8], refusal: BadProgram) -> Bool {
  word_count = bytes.size / 8
  match refusal {
    :cut_short(at) => at == word_count and is_cut_short(bytes)
    :bad_instruction(at, flaw) => at < word_count and has_flaw(word_at(bytes, at), flaw)
    :group_too_wide(at) => at < word_count and is_past_a_full_group(bytes, at)
    :bad_target(at) => at < word_count and branches_outside(bytes, at)
  }
}

spec fn is_cut_short(bytes: [u8]) -> Bool {
  bytes.size % 8 != 0 or bytes.size > 0 and not is_stop(bytes, bytes.size / 8 - 1)
}

pub spec fn is_past_a_full_group(bytes: [u8], at: Int) -> Bool {
  at >= 6 and every earlier in at - 6..at { not is_stop(bytes, earlier) }
}

pub spec fn branches_outside(bytes: [u8], at: Int) -> Bool {
  word = word_at(bytes, at)
  (word & 127) == 0x20 and (word >> 32) > stops_before(bytes, bytes.size / 8)
}

pub spec fn stops_before(bytes: [u8], end: Int) -> Int {
  range_list(0, end).count(at => is_stop(bytes, at))
}

pub spec fn is_stop(bytes: [u8], at: Int) -> Bool { has_bit(word_at(bytes, at), 7) }

pub spec fn word_at(bytes: [u8], at: Int) -> u64 {
  if 0 <= at < bytes.size / 8 { bytes.load_le64(8 * at) } else { 0 }
}

// Whether the groups hold each word's instruction, once and in order, and end at the stop bits.
pub spec fn spells(bytes: [u8], groups: [Group]) -> Bool {
  bytes.size == 8 * instructions_in(groups).size
    and begins_with(bytes, instructions_in(groups))
    and every group in groups { ends_at_its_stop(group) }
}

pub spec fn instructions_in(groups: [Group]) -> [Instruction] {
  groups.flat_map(group => group.slots.map(slot => slot.instruction))
}

pub spec fn begins_with(bytes: [u8], meanings: [Instruction]) -> Bool {
  8 * meanings.size <= bytes.size
    and every at, meaning in meanings { means(word_at(bytes, at), meaning) }
}

pub spec fn ends_at_its_stop(group: Group) -> Bool {
  every at, slot in group.slots { slot.instruction.ends_group == (at == group.slots.size - 1) }
}

pub spec fn is_instruction(word: u64) -> Bool {
  opaque

  not (has_flaw(word, :unknown_opcode)
    or has_flaw(word, :unknown_register)
    or has_flaw(word, :unused_field)
    or has_flaw(word, :writes_r0)
    or has_flaw(word, :repeated_predicate)
    or has_flaw(word, :loads_its_pointer))
}

// A word may have several.
pub spec fn has_flaw(word: u64, flaw: Flaw) -> Bool {
  opaque

  opcode = word & 127
  written = (word >> 14) & 63
  second = (word >> 20) & 63
  match flaw {
    :unknown_opcode => if opcode >= 0x40 {
      (opcode & 15) > 9
    } else {
      opcode is not 0x01..=0x0b | 0x10..=0x1f | 0x20 | 0x21
    }
    :unknown_register => opcode < 0x40 and written > 31 or has_bit(word, 31) and (word >> 32) > 31
    :unused_field => match opcode {
      0x20 => (word & 0xffff_c000) != 0
      0x21 => (word >> 14) != 0
      else => opcode < 0x40 and second != 0
    }
    :writes_r0 => opcode <= 0x17 and written == 0
      or opcode is 0x14..=0x17 | 0x1c..=0x1f and ((word >> 26) & 31) == 0
    :repeated_predicate => opcode >= 0x40 and written == second and written != 0
    :loads_its_pointer => opcode is 0x14..=0x17 and written == ((word >> 26) & 31)
  }
}

// Whether the word stands for this instruction.
pub spec fn means(word: u64, meaning: Instruction) -> Bool {
  opaque

  is_comparison = meaning.operation is :cmp | :cmp_unc | :cmp_and | :cmp_or
  operand = word >> 32
  (word & 127) == opcode_of(meaning)
    and has_bit(word, 7) == meaning.ends_group
    and ((word >> 8) & 63) == meaning.guard
    and ((word >> 14) & 63) == (if is_comparison { meaning.first } else { meaning.register })
    and ((word >> 20) & 63) == meaning.second
    and ((word >> 26) & 31) == meaning.left
    and has_bit(word, 31) == meaning.right_is_register
    and if has_bit(word, 31) {
      meaning.right == operand and meaning.constant == 0
    } else {
      meaning.right == 0 and meaning.constant == i32.wrap(operand)
    }
}

spec fn opcode_of(meaning: Instruction) -> Int {
  relation = match meaning.relation {
    :eq => 0
    :ne => 1
    :lt => 2
    :le => 3
    :gt => 4
    :ge => 5
    :ltu => 6
    :leu => 7
    :gtu => 8
    :geu => 9
  }

  match meaning.operation {
    :add => 0x01
    :sub => 0x02
    :mul => 0x03
    :div => 0x04
    :rem => 0x05
    :bit_and => 0x06
    :bit_or => 0x07
    :xor => 0x08
    :shl => 0x09
    :shr => 0x0a
    :sar => 0x0b
    :ld1 => 0x10
    :ld2 => 0x11
    :ld4 => 0x12
    :ld8 => 0x13
    :ld1_step => 0x14
    :ld2_step => 0x15
    :ld4_step => 0x16
    :ld8_step => 0x17
    :st1 => 0x18
    :st2 => 0x19
    :st4 => 0x1a
    :st8 => 0x1b
    :st1_step => 0x1c
    :st2_step => 0x1d
    :st4_step => 0x1e
    :st8_step => 0x1f
    :br => 0x20
    :halt => 0x21
    :cmp => 0x40 + relation
    :cmp_unc => 0x50 + relation
    :cmp_and => 0x60 + relation
    :cmp_or => 0x70 + relation
  }
}
