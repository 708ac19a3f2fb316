// Plants mistakes in a text, and checks what the assembler blames.

import predicore { BadAssembly }
import random { Rng }

fn refusal(source: Str) -> BadAssembly? {
  _ = predicore.assemble(source) catch bad { return bad }
  none
}

// One of each kind but a missing label. Each is a mistake at the start of any group.
const mistakes: List<Text> = [
  "mov r0 = 1",
  "ld1 r0 = [r1]",
  "ld1 r1 = [r0], 1",
  "st1 [r0] = r1, 1",
  "ld8 r1 = [r1], 8",
  "cmp.eq p1, p1 = r1, r2",
  "jump",
  "mov r1 = r99",
  "(p64) halt",
  "(p1)",
  "(!p1) halt",
  "br",
  "mov r1 = 0x",
  "mov r1 = 1, 2",
  "ld1 r2 = [r1 + 4], 1",
  "halt: halt",
  "twice: twice:",
  "halt; inside: halt",
  "halt; halt; halt; halt; halt; halt; halt",
]

const valid: List<Text> = ["", "halt", "br top", "br end", "mov r1 = 1; (p1) ld1 r2 = [r1], 1"]

test "a text is refused for its first mistake, or else for its first missing label" (seed: u64) {
  var rng = random.new(seed), source = "top: ", line = 1
  var first_mistake: BadAssembly? = none, first_missing: BadAssembly? = none

  // The text is checked as it grows, so that short ones with few mistakes are tried too.
  for number in 0..20 {
    match rng.below(6) {
      0 => {
        mistake = mistakes[rng.below(mistakes.size)]
        alone = refusal(mistake) else panic("{mistake} assembles")
        first_mistake = first_mistake else BadAssembly { ..alone, line }
        source.add(mistake)
      }
      1 => {
        reason = "there's no label called x{number}"
        first_missing = first_missing else BadAssembly { line, reason }
        source.add("br x{number}")
      }
      else => source.add(valid[rng.below(valid.size)])
    }

    expect refusal("{source} ;; end:") == (first_mistake else first_missing)
    line_breaks = rng.below(3)
    source.add("{"\n".repeat(line_breaks)} ;; ")
    line += line_breaks
  }
}

// A word with a `|` in it has a right spelling, and then a wrong one.
const forms: List<Text> = [
  "( p1|p64 ) mov|move r1|r0 = 1|r99",
  "add r1|r0 = r2|r98 , 1|0x",
  "add r1|r97 = r2|r98 , 1|r99",
  "cmp.eq p1|p64 , p2|p65 = r1|r98 , 1|r99",
  "cmp.eq.or p1 , p2|p1 = r1|r98 , 1|r99",
  "ld1 r1|r0 = [ r2|r98 + 1|r99 ]",
  "ld1 r1|r97 = [ r2|r0 ] , 1|r99",
  "ld1 r1|r0 = [ r2|r1 ] , 1|r99",
  "ld1 r1|r0 = [ r2 |+4 ] , 1|r99",
  "st1 [ r1|r97 + 1|r98 ] = r2|r99",
  "st1 [ r1|r97 ] = r2|r98 , 1|r99",
  "st1 [ r1|r0 ] = r2 , 1|r99",
]

// Spells the words wrongly whose bits are set.
fn spelled(form: Str, wrong: Int) -> Text {
  var text = ""
  for at, word in form.words().list() {
    (right, mistaken) = word.cut('|')
    text.add(if ((wrong >> at) & 1) == 1 { mistaken else right } else { right })
    text.add(" ")
  }

  text
}

test "an instruction with several wrong words is refused as it is with just the first" {
  form = each(forms)
  words = form.words().list()
  expect refusal(spelled(form, 0)) is none
  for first, word in words {
    if not word.has('|') { continue }
    alone = refusal(spelled(form, 1 << first))
    expect alone is not none
    for later in 0..1 << (words.size - first - 1) {
      expect refusal(spelled(form, (2 * later + 1) << first)) == alone
    }
  }
}

const guard_parts: List<Text> = ["(", ")", "p1", "p64", "!", "&"]

const bad_guard =
  "an instruction has at most one guard, which is one predicate in brackets, such as `(p1)`"

// The right reason for `halt` with an opening bracket and these parts before it.
fn reason_after_bracket(parts: [Text]) -> Text? {
  match parts {
    ["p1", ")"] => none
    ["p1", ")", next, ..] if next != "(" => "there's no instruction called {next}"
    [name, ")", ..] if name != "p1" => "{name} isn't a predicate, which would be p0 to p63"
    else => bad_guard
  }
}

test "whatever follows an opening bracket, the bracket isn't taken for an instruction" {
  size = each(0..=5)
  for number in 0..guard_parts.size.pow(size) {
    parts = List.filled_by(size, at => {
      guard_parts[number / guard_parts.size.pow(at) % guard_parts.size]
    })

    expect refusal("halt\n({parts.join(" ")} halt")
      == reason_after_bracket(parts).map(reason => BadAssembly { line: 2, reason })
  }
}
