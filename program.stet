// A program's bytes, checked and cut into issue groups.

import ./conflicts
import ./instruction { Flaw, Instruction }
import ./layout
import ./rules

pub const issue_width = 6
pub const word_size = 8

// `rivals` has the guards of the earlier slots that this one would conflict with.
pub data Slot { instruction: Instruction, rivals: u64 }

// Instructions that issue together, in one cycle.
pub type Group { pub readonly slots: List<Slot> } where 1 <= slots.size <= issue_width
  claim every slot in @slots { slot.instruction.flaw() is none }
  claim every at, slot in @slots {
    every predicate_bits: u64 {
      if rules.is_set(predicate_bits, 0) {
        ((slot.rivals & predicate_bits) != 0) == any earlier in 0..at {
          rules.share_a_target(@slots[earlier].instruction, slot.instruction)
            and rules.is_active(@slots[earlier].instruction, predicate_bits)
        }
      }
    }
  }

fn Group.new(members: [Instruction]) -> Group {
  require 1 <= members.size <= issue_width
  proved require every member in members { member.flaw() is none }

  claim result.slots.map(slot => slot.instruction) == members

  Group {
    slots: List.filled_by(members.size, at => {
      Slot { instruction: members[at], rivals: conflicts.rivals_of(members[at], members[..at]) }
    }),
  }
}

// Each case has the number of the instruction at fault, counting from 0.
pub type BadProgram =
  | cut_short(Size)
  | bad_instruction(Size, Flaw)
  | group_too_wide(Size)
  | bad_target(Size)

pub BadProgram is Shown {
  fn text(self) -> Text {
    match self {
      :cut_short(at) => "instruction {at} is missing or incomplete, so its group doesn't end"
      :bad_instruction(at, flaw) => "instruction {at}: {flaw.description}"
      :group_too_wide(at) => "instruction {at}: a group has at most {issue_width} instructions"
      :bad_target(at) => "instruction {at} branches outside the program"
    }
  }
}

// A branch's target is the number of a group, or the number of groups to go to the program's end.
pub fn read_groups(bytes: [u8]) -> List<Group> fails BadProgram {
  claim succeeds == layout.is_program(bytes)
  claim if fails BadProgram(refusal) { layout.deserves(bytes, refusal) }
  claim if succeeds { layout.spells(bytes, result) }
  claim if succeeds { targets_are_inside(result) }

  word_count = bytes.size / word_size
  if bytes.size % word_size != 0 { fail :cut_short(word_count) }

  var groups = List<Group>(), members = List<Instruction>()
  for at in 0..word_count {
    invariant layout.instructions_in(groups).size + members.size == at
    invariant layout.begins_with(bytes, layout.instructions_in(groups) + members)
    invariant every member in members { not member.ends_group }
    invariant groups.size == layout.stops_before(bytes, at)
    invariant members.size == at or layout.is_stop(bytes, at - members.size - 1)
    invariant every open in at - members.size..at { not layout.is_stop(bytes, open) }
    invariant every seen in 0..at { layout.is_instruction(layout.word_at(bytes, seen)) }
    invariant every seen in 0..at { not layout.is_past_a_full_group(bytes, seen) }

    decoded = instruction.decode(bytes.load_le64(at * word_size)) catch flaw {
      fail :bad_instruction(at, flaw)
    }

    if members.size >= issue_width { fail :group_too_wide(at) }
    members.push(decoded)
    if decoded.ends_group {
      groups.push(Group.new(members))
      members.clear()
    }
  }

  if not members.is_empty() { fail :cut_short(word_count) }
  proof targets_agree(bytes, layout.instructions_in(groups), groups.size)
  check_targets(groups)
  groups
}

fn check_targets(groups: [Group]) fails BadProgram {
  spec all = layout.instructions_in(groups)

  claim if succeeds {
    every member in all { not goes_past(member, groups.size) }
  }

  claim if succeeds { targets_are_inside(groups) }
  claim if fails BadProgram(refusal) {
    refusal is :bad_target(bad) and bad < all.size and goes_past(all[bad], groups.size)
  }

  var at: Size = 0
  for number, group in groups {
    invariant at == layout.instructions_in(groups[..number]).size and at <= all.size
    invariant every seen in 0..at { not goes_past(all[seen], groups.size) }

    proof group_is_in_place(groups, number)
    for slot in group.slots {
      if slot.instruction.operation is :br and slot.instruction.target() > groups.size {
        fail :bad_target(at)
      }

      at += 1
    }
  }
}

pub spec fn targets_are_inside(groups: [Group]) -> Bool {
  every group in groups {
    every slot in group.slots { not goes_past(slot.instruction, groups.size) }
  }
}

spec fn goes_past(member: Instruction, end: Int) -> Bool {
  member.operation is :br and u32.wrap(member.constant) > end
}

proof fn targets_agree(bytes: [u8], all: [Instruction], group_count: Int) {
  require layout.begins_with(bytes, all), every member in all { member.flaw() is none }
  require group_count == layout.stops_before(bytes, bytes.size / 8)

  claim every at in 0..all.size {
    layout.branches_outside(bytes, at) == goes_past(all[at], group_count)
  }
}

// Among all the instructions, a group's come straight after those of the groups above it.
proof fn group_is_in_place(groups: [Group], number: Size) {
  require number < groups.size

  spec all = layout.instructions_in(groups)
  spec start = layout.instructions_in(groups[..number]).size
  spec end = layout.instructions_in(groups[..number + 1]).size

  claim start + groups[number].slots.size == end and end <= all.size
  claim every index, slot in groups[number].slots { all[start + index] == slot.instruction }
}
