import predicore { BadAssembly }
import ./helpers { finished, refused_line }

test "a colon after a halt doesn't lose the halt" {
  source = "mov r1 = 1 ;;\nhalt; mov r2 = 2 ;;\nmov r1 = 99"
  core = finished(source)
  expect core.register(1) == 1 and core.register(2) == 2
  expect core.counts.groups == 2 and core.counts.cycles == 10
  expect predicore.assemble(source.replace("halt;", "halt:")) fails BadAssembly { line: 2, .. }
}

test "a guard that's written with a colon isn't lost" {
  source = "cmp.ne p1, p2 = r0, r0 ;;\n(p1) mov r1 = 7"
  core = finished(source)
  expect core.register(1) == 0 and core.counts.useful == 1 and core.counts.wasted == 1
  expect predicore.assemble(source.replace("(p1)", "p1:")) fails BadAssembly { line: 2, .. }
}

// The rule for names, from README.md.
fn is_allowed(name: Str) -> Bool {
  is_numbered = name.size > 1 and name.bytes[1..].all(c => c is '0'..='9')
  name.bytes.all(c => c.is_letter() or c.is_digit() or c is '_' | '.')
    and not name[0].is_digit()
    and name != "halt"
    and not (name[0] is 'r' | 'p' and is_numbered)
}

// The last is a number that's too large for 64 bits.
const name_parts: List<Text> = [
  "", "halt", "sub", "r", "p", "P", "_", ".", "-", "$", "é", "0", "9", "99999999999999999999",
]

fn expect_rule_for(name: Str) {
  if is_allowed(name) {
    expect predicore.assemble("{name}: br {name}") == u64(0xa0).le_bytes()
  } else {
    expect refused_line("\n{name}:") == 2
  }
}

test "a label is accepted exactly when its name is allowed" {
  for first in name_parts[1..] {
    for second in name_parts {
      for third in name_parts { expect_rule_for(first + second + third) }
    }
  }
}
