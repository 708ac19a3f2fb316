// Every test of the assembler is here, in four sections: the words that a text stands for, labels,
// mistakes, and texts that are made of random fragments.

import predicore { BadAssembly, Core, Counts, assemble }
import random { Rng }
import ./encoder { any_instruction }
import ./helpers { finished, sample }

fn words(source: Str) -> List<u64> { assemble(source).load_le64s(word => word) }

// The message that a text is refused with, or none if it assembles.
fn refusal(source: Str) -> Text? {
  _ = assemble(source) catch bad { return "{bad}" }
  none
}

// ---- The words that a text stands for

test "each form of instruction has its word" {
  expect words("(p3) add r1 = r2, -2") == [0xffff_fffe_0800_4381]
  expect words("(p63) cmp.lt.unc p1, p2 = r31, r4") == [0x0000_0004_fc20_7fd2]
  expect words("ld8 r1 = [r2 + 0x10]") == [0x0000_0010_0800_4093]
  expect words("st1 [r2 + r3] = r1") == [0x0000_0003_8800_4098]
  expect words("ld2 r3 = [r1], 2") == [0x0000_0002_0400_c095]
  expect words("st8 [r2] = r0, r3") == [0x0000_0003_8800_009f]
  expect words("and r1 = r0, 0; or r1 = r0, 0; halt") == [0x4006, 0x4007, 0xa1]
}

test "r0 as a right operand is a register, and not the constant 0" {
  expect words("cmp.eq p1, p2 = r0, r0") == [0x8020_40c0]
  expect words("cmp.eq p1, p2 = r0, 0") == [0x0020_40c0]
}

test "every form of instruction keeps any guard" {
  guard = each(0..64)
  source = each(
    "mov r1 = 1",
    "div r1 = r2, r3",
    "ld4 r1 = [r2]",
    "st4 [r2] = r1",
    "ld4 r1 = [r2], 4",
    "st4 [r2] = r1, 4",
    "cmp.eq.or p1 = r1, 0",
    "br top",
    "halt",
  )

  expect words("top: (p{guard}) {source}") == [words("top: {source}")[0] + u64(guard * 256)]
}

test "the short forms mean the long ones" {
  expect words("mov r1 = -5") == words("(p0) add r1 = r0, -5")
  expect words("cmp.eq.or p1 = r1, 0") == words("cmp.eq.or p1, p0 = r1, 0")
  expect words("ld1 r1 = [r2]") == words("ld1 r1 = [r2 + 0]")
  expect words("st4 [r2-8]=r1  # a comment; with ;; in it") == words("st4 [r2 + -8] = r1")
}

test "constants reach both ends of 32 bits" {
  expect words("mov r1 = -2147483648") == [0x8000_0000_0000_4081]
  expect words("mov r1 = 0x7fffffff") == [0x7fff_ffff_0000_4081]
  expect words("mov r1 = {each("2147483648", "-0x80000001", "0x", "1.5")}") fails BadAssembly { .. }
}

test "a number may have leading zeros, and its hexadecimal digits may be capitals" {
  core = finished("mov r04 = 010; mov r5 = 0xFF", sample)
  expect core.register(4) == 10 and core.register(5) == 255
}

test "a constant has no capital X, no underscore, no wrapping and no register in it" {
  number = each("0X10", "1_000", "0xffffffff")
  expect refusal("mov r4 = {number}") == "line 1: {number} isn't a signed 32-bit constant"
  expect refusal("ld1 r4 = [r1 - r3]") == "line 1: -r3 isn't a signed 32-bit constant"
}

test "a carriage return ends a comment and an instruction" {
  expect words("# Sets r1.\rmov r1 = 1") == words("mov r1 = 1")
  expect words("mov r1 = 1\rmov r2 = 2") == words("mov r1 = 1; mov r2 = 2")
  expect refusal("(p1)\rhalt") == "line 1: a guard needs an instruction after it"
}

table Ending | text: Str {
  lf         | "\n"
  cr_lf      | "\r\n"
  cr         | "\r"
}

// None is empty, since the endings on both sides of an empty line could join as one CR LF.
table Line | text: Str        | halts: Int {
  blank    | " "              | 0
  comment  | "# halt"         | 0
  code     | ";; halt"        | 1
  both     | ";; halt # halt" | 1
}

test "no line is lost or miscounted, however each one ends" (lines: List<(Line, Ending)>) {
  source = lines.map(((line, ending)) => line.text + ending.text).join("")
  expect words(source).size == lines.sum(((line, _)) => line.halts)
  expect refusal(source + "jump") == "line {lines.size + 1}: there's no instruction called jump"
}

const instruction_ends: List<Text> = ["; ", "\n", "\r\n", "\r", "\t# halt ;; é\n"]

test "any program assembles to the words that README.md gives for it" (seed: u64) {
  var rng = random.new(seed), source = "", bytes = List<u8>()
  group_count = rng.below(40)
  for group in 0..group_count {
    source.add("group_{group}: ")
    for remaining in reverse 0..rng.between(1, 6) {
      guard = rng.below(64)
      piece = any_instruction(edit rng, group_count)
      stop = if remaining == 0 { 0x80 } else { 0 }
      source.add("(p{guard}) {piece.text}{instruction_ends[rng.below(instruction_ends.size)]}")
      bytes.put_le64(u64.wrap(piece.bits | (guard << 8) | stop))
    }

    source.add(";;")
  }

  expect assemble("{source}group_{group_count}:") == bytes
}

// ---- Labels

test "a label stands for its group's number" {
  source = """
    top: mov r1 = 0; mov r2 = 0 ;;
    ;;
    again:
      br done
      br again ;; br top ;;
    done:
    """

  expect words(source)[2..] == [0x3_0000_0020, 0x1_0000_00a0, 0xa0]
}

test "branches reach across more groups than 16 bits can count" {
  skipped = "halt ;;".repeat(70_000)
  core = finished("br far ;; near: mov r2 = r1; halt ;; {skipped} far: mov r1 = 7; br near")
  expect core.register(2) == 7 and core.next_group == 70_003
  expect core.counts == Counts { cycles: 27, groups: 3, mispredictions: 3, useful: 5 }
}

test "a bad name is reported with its reason, ahead of its being inside a group" {
  (name, why) = each(
    ("halt", "it's an instruction by itself, which is written `halt;`"),
    ("p1", "it looks like a predicate, and a guard is written `(p1)`"),
    ("p01", "it looks like a predicate, and a guard is written `(p01)`"),
    ("p300", "it looks like a predicate, and a guard is written `(p300)`"),
    ("r1", "it looks like a register"),
    ("r32", "it looks like a register"),
    ("0", "it begins with a digit"),
    ("2nd", "it begins with a digit"),
  )

  reason = "{name} can't be a label, because {why}"
  expect refusal("{name}:") == "line 1: {reason}"
  expect refusal("top: {name}:") == "line 1: {reason}"
  expect refusal("mov r1 = 1\n{name}:") == "line 2: {reason}"
  expect refusal("br {name} ;;\n{name}: halt") == "line 2: {reason}"
  expect refusal("br {name}") == "line 1: there's no label called {name}"
}

test "a name with any other character in it is reported whole" {
  name = each(",", "é", ":", "(", "café", "end-if", "$L1", "done?")
  reason = "{name} can't be a label, because a name has only ASCII letters, digits, `_` and `.`"
  expect refusal("{name}:") == "line 1: {reason}"
  expect refusal("{name}: br {name}") == "line 1: {reason}"
  expect refusal("mov r1 = 1\n {name} :") == "line 2: {reason}"
}

test "a name that only resembles a bad one is allowed" {
  name = each(".L1", "if.then", "_2", "halted", "Halt", "sub", "r", "p", "P1", "p1_true")
  expect words("{name}: br {name}") == [0xa0]
  expect words("top:{name}\t:br {name}") == [0xa0]
}

// The rule for names, from README.md.
fn is_allowed(name: Str) -> Bool {
  is_numbered = name.size > 1 and name.bytes[1..].all(c => c is '0'..='9')
  name.bytes.all(c => c.is_letter() or c.is_digit() or c is '_' | '.')
    and not name[0].is_digit()
    and name != "halt"
    and not (name[0] is 'r' | 'p' and is_numbered)
}

// The last is a number that's too large for 64 bits.
const name_parts: List<Text> = [
  "", "halt", "sub", "r", "p", "P", "_", ".", "-", "$", "é", "0", "9", "99999999999999999999",
]

fn expect_rule_for(name: Str) {
  if is_allowed(name) {
    expect assemble("{name}: br {name}") == u64(0xa0).le_bytes()
  } else {
    expect assemble("\n{name}:") fails BadAssembly { line: 2, .. }
  }
}

test "a label is accepted exactly when its name is allowed" {
  for first in name_parts[1..] {
    for second in name_parts {
      for third in name_parts { expect_rule_for(first + second + third) }
    }
  }
}

test "a colon after several words or none is a mistake in the instruction" {
  expect refusal("mov r1 = 1: halt") == "line 1: expected one register or one constant"
  expect refusal("(p1) halt:") == "line 1: expected something like `halt`"
  expect refusal("top:: halt") == "line 1: there's no instruction called :"
}

test "a colon after a halt doesn't lose the halt" {
  source = "mov r1 = 1 ;;\nhalt; mov r2 = 2 ;;\nmov r1 = 99"
  core = finished(source)
  expect core.register(1) == 1 and core.register(2) == 2
  expect core.counts.groups == 2 and core.counts.cycles == 10
  expect assemble(source.replace("halt;", "halt:")) fails BadAssembly { line: 2, .. }
}

test "a guard that's written with a colon isn't lost" {
  source = "cmp.ne p1, p2 = r0, r0 ;;\n(p1) mov r1 = 7"
  core = finished(source)
  expect core.register(1) == 0 and core.counts.useful == 1 and core.counts.wasted == 1
  expect assemble(source.replace("(p1)", "p1:")) fails BadAssembly { line: 2, .. }
}

test "no instruction assembles with a colon for its semicolon or its guard" (seed: u64) {
  var rng = random.new(seed)
  group_count = rng.below(4)
  above = List.filled_by(group_count, group => "group_{group}: halt ;;\n").join("")
  before = "{above}group_{group_count}: {"mov r1 = 1; ".repeat(rng.below(2))}"
  guard = "p{rng.below(64)}"
  code = any_instruction(edit rng, group_count).text
  colon = " ".repeat(rng.below(2)) + ":"
  line = group_count + 1
  for (meant, typed) in [
    ("{code};", "{code}{colon}"),
    ("({guard}) {code};", "({guard}) {code}{colon}"),
    ("({guard}) {code};", "{guard}{colon} {code};"),
  ] {
    for after in ["", ";", " mov r2 = 2", "\nhalt"] {
      expect assemble(before + meant + after) succeeds
      expect assemble(before + typed + after) fails BadAssembly { line, .. }
    }
  }
}

// ---- Mistakes, and which of several is reported

test "a mistake is reported with its line" {
  expect assemble("halt\nmov r0 = 1") fails BadAssembly { line: 2, reason: "r0 can't be written" }
  expect refusal("halt\njump") == "line 2: there's no instruction called jump"
  expect refusal("cmp p1 = r1, 0") == "line 1: there's no instruction called cmp"
  expect refusal("br x\nhalt") == "line 1: there's no label called x"
  expect refusal("x:\nx:") == "line 2: there's already a label called x"
  expect refusal("halt\nx: halt") == "line 2: x is inside a group, so put ;; before it"
  expect refusal("mov r32 = 1") == "line 1: r32 isn't a register, which would be r0 to r31"
  expect refusal("(p64) halt") == "line 1: p64 isn't a predicate, which would be p0 to p63"
  expect refusal("(p1)") == "line 1: a guard needs an instruction after it"
  expect refusal("mov r0 = 1") == "line 1: r0 can't be written"
  expect refusal("ld8 r1 = r2") == "line 1: expected something like `[r2 + 8]`"
  expect refusal("ld8 r1") == "line 1: expected something like `ld8 r1 = [r2 + 8]`"
  expect refusal("mov r1, r2") == "line 1: expected something like `mov r1 = r2`"
  expect refusal("mov r1 = é") == "line 1: é isn't a signed 32-bit constant"
  expect refusal("halt\n".repeat(7))
    == "line 7: a group has at most 6 instructions, so end it with ;;"
}

test "a bad step is reported with its line" {
  with_offset = "line 1: an address can't have both an offset and a step"
  expect refusal("ld1 r3 = [r1 + 4], 1") == with_offset
  expect refusal("st8 [r1 + 0] = r2, 8") == with_offset
  expect refusal("ld8 r3 = [r1 {each("+ r0", "- 0")}], 0") == with_offset
  expect refusal("ld1 r3 = [r0], 1") == "line 1: r0 can't be written"
  expect refusal("halt\nst1 [r0] = r3, 0") == "line 2: r0 can't be written"
  expect refusal("ld1 r3 = [r1],") == "line 1: expected one register or one constant"
  expect refusal("st1 [r1] = r3,") == "line 1: expected one register or one constant"
  expect refusal("ld1 r3 = [r1], 1, 2") == "line 1: expected one register or one constant"
  expect refusal("st1 [r1], 1 = r3") == "line 1: expected something like `st1 [r2 + 8] = r1`"
  expect refusal("ld1_step r3 = [r1]") == "line 1: there's no instruction called ld1_step"
  expect refusal("st1 [r1] = r3, 2147483648") == "line 1: 2147483648 isn't a signed 32-bit constant"
}

test "a load into the register that it steps is refused, whatever its guard and its step" {
  reason = "a load can't write the register that it steps"
  load = "{each("", "(p1) ")}ld{each(1, 2, 4, 8)} r1 = [r1], {each("8", "0", "-1", "r1", "r2")}"
  expect refusal(load) == "line 1: {reason}"
  expect refusal("mov r5 = 1; {load}") == "line 1: {reason}"
  expect refusal("halt ;;\nld2 r7 = [r7], r2") == "line 2: {reason}"
}

const bad_guard =
  "an instruction has at most one guard, which is one predicate in brackets, such as `(p1)`"

test "a mistyped guard is shown how a guard is written" {
  guard = each("(!p1)", "(p1", "()", "(p1 & p2)", "(p1) (p2)")
  expect refusal("{guard} halt") == "line 1: {bad_guard}"
  expect words("( p1 ) halt") == words("(p1) halt")
}

const guard_parts: List<Text> = ["(", ")", "p1", "p64", "!", "&"]

// The right reason for `halt` with an opening bracket and these parts before it.
fn reason_after_bracket(parts: [Text]) -> Text? {
  match parts {
    ["p1", ")"] => none
    ["p1", ")", next, ..] if next != "(" => "there's no instruction called {next}"
    [name, ")", ..] if name != "p1" => "{name} isn't a predicate, which would be p0 to p63"
    else => bad_guard
  }
}

test "whatever follows an opening bracket, the bracket isn't taken for an instruction" {
  size = each(0..=5)
  for number in 0..guard_parts.size.pow(size) {
    parts = List.filled_by(size, at => {
      guard_parts[number / guard_parts.size.pow(at) % guard_parts.size]
    })

    expect refusal("halt\n({parts.join(" ")} halt")
      == reason_after_bracket(parts).map(reason => "line 2: {reason}")
  }
}

test "of several mistakes, the first in the text is reported" {
  expect refusal("mov r0 = 1\njump") == "line 1: r0 can't be written"
  expect refusal("mov r0 = 1; jump") == "line 1: r0 can't be written"
  expect refusal("cmp.eq p1, p1 = r1, r2\nmov r1 = r99")
    == "line 1: a comparison can't write one predicate twice"

  expect refusal("ld8 r1 = [r1], 8 ;;\nhalt: mov r1 = 1")
    == "line 1: a load can't write the register that it steps"
}

test "of several mistakes in one instruction, the first is reported" {
  (source, reason) = each(
    ("mov r0 = r99", "r0 can't be written"),
    ("add r0 = r1", "r0 can't be written"),
    ("ld1 r0 = [r1 + 4], 1", "r0 can't be written"),
    ("st1 [r0] = r1, r99", "r0 can't be written"),
    ("cmp.eq p1, p1 = r99, 0", "a comparison can't write one predicate twice"),
    ("ld8 r1 = [r1], r99", "a load can't write the register that it steps"),
    ("st1 [r98] = r99", "r98 isn't a register, which would be r0 to r31"),
    ("ld8 r1 = [r1 + 4], 8", "an address can't have both an offset and a step"),
    ("ld8 r0 = [r0], 8", "r0 can't be written"),
    ("ld1 r1 = [r99", "expected something like `[r2 + 8]`"),
    ("st1 [r0] = r99, 1", "r99 isn't a register, which would be r0 to r31"),
  )

  expect refusal(source) == "line 1: {reason}"
}

test "a seventh instruction is refused for its group, ahead of its own mistake" {
  expect refusal("{"halt; ".repeat(6)}jump")
    == "line 1: a group has at most 6 instructions, so end it with ;;"
}

test "a missing label is reported only if nothing else is wrong" {
  expect refusal("br x\nmov r0 = 1") == "line 2: r0 can't be written"
  expect refusal("br done ;;\nmov r0 = 1 ;;\ndone: jump") == "line 2: r0 can't be written"
  expect refusal("br x ;;\nbr y") == "line 1: there's no label called x"
}

// One of each kind but a missing label. Each is a mistake at the start of any group.
const mistakes: List<Text> = [
  "mov r0 = 1",
  "ld1 r0 = [r1]",
  "ld1 r1 = [r0], 1",
  "st1 [r0] = r1, 1",
  "ld8 r1 = [r1], 8",
  "cmp.eq p1, p1 = r1, r2",
  "jump",
  "mov r1 = r99",
  "(p64) halt",
  "(p1)",
  "(!p1) halt",
  "br",
  "mov r1 = 0x",
  "mov r1 = 1, 2",
  "ld1 r2 = [r1 + 4], 1",
  "halt: halt",
  "twice: twice:",
  "halt; inside: halt",
  "halt; halt; halt; halt; halt; halt; halt",
]

const valid: List<Text> = ["", "halt", "br top", "br end", "mov r1 = 1; (p1) ld1 r2 = [r1], 1"]

test "a text is refused for its first mistake, or else for its first missing label" (seed: u64) {
  var rng = random.new(seed), source = "top: ", line = 1
  var first_mistake: Text? = none, first_missing: Text? = none

  // The text is checked as it grows, so that short ones with few mistakes are tried too.
  for number in 0..20 {
    match rng.below(6) {
      0 => {
        mistake = mistakes[rng.below(mistakes.size)]
        alone = refusal(mistake) else panic("{mistake} assembles")
        first_mistake = first_mistake else alone.replace("line 1:", "line {line}:")
        source.add(mistake)
      }
      1 => {
        first_missing = first_missing else "line {line}: there's no label called x{number}"
        source.add("br x{number}")
      }
      else => source.add(valid[rng.below(valid.size)])
    }

    expect refusal("{source} ;; end:") == (first_mistake else first_missing)
    line_breaks = rng.below(3)
    source.add("{"\n".repeat(line_breaks)} ;; ")
    line += line_breaks
  }
}

// A token with a `|` in it has a right spelling, and then a wrong one.
const forms: List<Text> = [
  "( p1|p64 ) mov|move r1|r0 = 1|r99",
  "add r1|r0 = r2|r98 , 1|0x",
  "add r1|r97 = r2|r98 , 1|r99",
  "cmp.eq p1|p64 , p2|p65 = r1|r98 , 1|r99",
  "cmp.eq.or p1 , p2|p1 = r1|r98 , 1|r99",
  "ld1 r1|r0 = [ r2|r98 + 1|r99 ]",
  "ld1 r1|r97 = [ r2|r0 ] , 1|r99",
  "ld1 r1|r0 = [ r2|r1 ] , 1|r99",
  "ld1 r1|r0 = [ r2 |+4 ] , 1|r99",
  "st1 [ r1|r97 + 1|r98 ] = r2|r99",
  "st1 [ r1|r97 ] = r2|r98 , 1|r99",
  "st1 [ r1|r0 ] = r2 , 1|r99",
]

// Spells the tokens wrongly whose bits are set.
fn spelled(form: Str, wrong: Int) -> Text {
  var text = ""
  for at, token in form.words().list() {
    (right, mistaken) = token.cut('|')
    text.add(if ((wrong >> at) & 1) == 1 { mistaken else right } else { right })
    text.add(" ")
  }

  text
}

test "an instruction with several wrong tokens is refused as it is with just the first" {
  form = each(forms)
  tokens = form.words().list()
  expect refusal(spelled(form, 0)) is none
  for first, token in tokens {
    if not token.has('|') { continue }
    alone = refusal(spelled(form, 1 << first))
    expect alone is not none
    for later in 0..1 << (tokens.size - first - 1) {
      expect refusal(spelled(form, (2 * later + 1) << first)) == alone
    }
  }
}

// ---- Texts that are made of random fragments

const fragments: List<Text> = [
  "add r1 = r2,", "mov r3 =", "ld2 r1 = [r2", "st8 [", "cmp.ne.or p1", "br", "halt", "(p1)", "x",
  "x:", "r0", "r31", "p2", "7", "-", "+", ",", "=", "]", ";", ";;", "\n", "#", "é",
]

// Every tail of the text is assembled, so the time grows with the square of its size.
type Picks = List<u8> where it.size <= 500

test "whatever assembles is a program that loads" (picks: Picks) {
  source = picks.map(pick => fragments[Int(pick) % fragments.size]).join(" ")
  for start in 0..source.size {
    text = source.bytes[start..].utf8() else continue
    bytes = assemble(text) catch _ { continue }
    _ = Core.new(bytes)
  }
}

// A long run of random fragments hardly ever assembles, so this grows one a line at a time, and
// keeps the lines that the assembler accepts. It can branch to x, but doesn't define it.
fn accepted_lines(edit rng: Rng, fragment_count: Int) -> Text {
  var text = "", kept = 0
  while kept < fragment_count {
    picked = rng.sample(fragments, rng.between(1, 4))
    longer = "{text}{picked.join(" ")}\n"
    _ = assemble("x: {longer}") catch _ { continue }
    text = longer
    kept += picked.size
  }

  text
}

test "a text of 5,000 fragments that assembles is a program that loads" (seed: u64) {
  var rng = random.new(seed)

  // Finding the lines is the slow part, so each run of them is used many times.
  runs = List.filled_by(15, _ => accepted_lines(edit rng, 20))
  var parts = List.filled_by(250, _ => runs[rng.below(runs.size)])
  parts.insert(rng.between(0, parts.size), "x:")
  expect Core.new(assemble(parts.join(";;"))) succeeds
}
