import predicore { Core }
import ./helpers { Setup, core_for }

fn refusal_of_bytes(bytes: [u8]) -> Text {
  _ = Core.new(bytes) catch bad { return "{bad}" }
  "none"
}

test "a refused program says where and why" {
  expect refusal_of_bytes([0x21])
    == "instruction 0 is missing or incomplete, so its group doesn't end"
  expect refusal_of_bytes(u64(0x40a1).le_bytes())
    == "instruction 0: a field that it doesn't use isn't zero"
  expect refusal_of_bytes(u64(0x2_0000_00a0).le_bytes())
    == "instruction 0 branches outside the program"
  expect refusal_of_bytes(List.filled_by(56, at => if at % 8 == 0 { u8(0x21) } else { 0 }))
    == "instruction 6: a group has at most 6 instructions"
}

test "the bytes of a load into the register that it steps are refused" {
  reason = "a load can't write the register that it steps"
  mov = u64(0x0000_0001_0001_4001).le_bytes()      // mov r5 = 1
  load = u64(0x0000_0008_0400_4097).le_bytes()     // ld8 r1 = [r1], 8
  guarded = u64(0x0000_0000_0400_4194).le_bytes()  // (p1) ld1 r1 = [r1], 0
  expect refusal_of_bytes(concat([mov, load])) == "instruction 1: {reason}"
  expect refusal_of_bytes(guarded) == "instruction 0: {reason}"
}

fn trap(source: Str) -> Text {
  var core = core_for(source, Setup { memory: [0] })
  _ = core.run(9) catch trapped { return "{trapped}" }
  "none"
}

test "a trap says where and why" {
  expect trap("mov r1 = 1 ;; div r1 = r1, 0") == "slot 0 of group 1 trapped: it divides by zero"
  expect trap("ld2 r1 = [r0]")
    == "slot 0 of group 0 trapped: its access at address 0 isn't all inside the memory"

  expect trap("st1 [r0] = r0; st1 [r0] = r0")
    == "slot 1 of group 0 trapped: an earlier slot stores to some of the same bytes"

  expect trap("halt; halt")
    == "slot 1 of group 0 trapped: "
      + "an earlier slot writes the same register or predicate, or branches too"
}
