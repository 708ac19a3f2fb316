// Turns assembly text into program bytes. README.md describes the language.

import ./instruction { Instruction, Operation, Predicate, Register, Relation }
import ./program { issue_width }

pub data BadAssembly { line: Size, reason: Text }

pub BadAssembly is Shown {
  fn text(self) -> Text { "line {@line}: {@reason}" }
}

// A BadAssembly that doesn't know its line yet.
type Mistake { reason: Text }

// A branch names a label, whose group may not be known until the end of the source. Every other
// mistake is found as it's read, so the first in the text is the one that's reported.
type Statement { instruction: Instruction, label: Text?, line: Size }
  claim @instruction.flaw() is none and (@label is none or @instruction.operation is :br)

// No group is empty, so the count of groups can't overflow.
type Listing {
  statements: List<Statement> = [],
  labels: Map<Text, Size> = Map(),
  finished_groups: Size = 0,
  open_slots: Size = 0,
} where finished_groups + open_slots <= statements.size

pub fn assemble(source: Str) -> List<u8> fails BadAssembly {
  var listing = Listing {}
  for index, text in with_line_feeds(source).lines() {
    line = index + 1
    listing.add_line(text, line) catch mistake { fail BadAssembly { line, reason: mistake.reason } }
  }

  listing.end_group()
  var bytes = List<u8>()
  for statement in listing.statements {
    word = listing.word_for(statement) catch mistake {
      fail BadAssembly { line: statement.line, reason: mistake.reason }
    }

    bytes.put_le64(word)
  }

  bytes
}

// `lines` doesn't split at a lone CR, so a comment would run on past one.
fn with_line_feeds(source: Str) -> Text { source.replace("\r\n", "\n").replace("\r", "\n") }

fn Listing.add_line(edit self, text: Str, line: Size) fails Mistake {
  (code, _) = text.cut('#')
  for index, group in code.split_text(";;") {
    if index > 0 { @end_group() }
    for statement in group.split(';') { @add_statement(statement, line) }
  }
}

fn Listing.add_statement(edit self, text: Str, line: Size) fails Mistake {
  var code = text
  while cut_label(code) is some((name, after)) {
    @add_label(name)
    code = after
  }

  tokens = tokens_of(code)
  var rest = tokens[..]
  if rest.is_empty() { return }
  if @open_slots >= issue_width {
    fail Mistake { reason: "a group has at most {issue_width} instructions, so end it with ;;" }
  }

  var guard: Predicate = 0
  if rest is ["(", name, ")", ..] {
    guard = predicate_named(name)
    rest = rest[3..]
  }

  [mnemonic, ..] = rest else fail Mistake { reason: "a guard needs an instruction after it" }
  if mnemonic == "(" {
    fail Mistake {
      reason: "an instruction has at most one guard, which is one predicate in brackets, "
        + "such as `(p1)`",
    }
  }

  operands = rest[1..]
  parsed = parse_instruction(mnemonic, operands)
  label: Text? = if parsed.operation is :br { operands.first() } else { none }
  @statements.push(Statement { instruction: Instruction { ..parsed, guard }, label, line })
  @open_slots += 1
}

fn Listing.add_label(edit self, name: Str) fails Mistake {
  // This comes first, since the advice to put ;; before a label is wrong for a bad name.
  if why_not_a_label(name) is some(why) {
    fail Mistake { reason: "{name} can't be a label, because {why}" }
  }

  if @open_slots > 0 {
    fail Mistake { reason: "{name} is inside a group, so put ;; before it" }
  }

  if @labels.has(name) {
    fail Mistake { reason: "there's already a label called {name}" }
  }

  @labels[name] = @finished_groups
}

fn Listing.end_group(edit self) {
  if @open_slots == 0 { return }
  @statements[@statements.size - 1].instruction.ends_group = true
  @open_slots = 0
  @finished_groups += 1
}

fn Listing.word_for(self, statement: Statement) -> u64 fails Mistake {
  var resolved = statement.instruction
  if statement.label is some(name) {
    target = @labels.get(name) else fail Mistake { reason: "there's no label called {name}" }
    resolved.constant = i32.of(target) else fail Mistake { reason: "{name} is out of reach" }
  }

  resolved.encode()
}

const name_bytes = ascii_set_where(c => c is 'a'..='z' | 'A'..='Z' | '0'..='9' | '_' | '.')

// Returns the name of the label that the text starts with, and what follows its colon. The name can
// be anything with no space in it, even a colon, so that a bad one is reported whole.
fn cut_label(text: Str) -> (Str, Str)? {
  claim if result is some((_, after)) { after.size < text.size }

  code = text.trim_start()
  if code.is_empty() { return none }
  colon = 1 + (try code.bytes[1..].find(':'))
  name = code[..colon].trim_end()
  if name.words().count() == 1 { (name, code[colon + 1..]) } else { none }
}

// Returns none if the name is allowed.
fn why_not_a_label(name: Str) -> Text? {
  if not name.bytes.all(c => name_bytes.has(c)) {
    return "a name has only ASCII letters, digits, `_` and `.`"
  }

  if name.bytes is ['0'..='9', ..] { return "it begins with a digit" }
  if name == "halt" {
    return "it's an instruction by itself, which is written `halt;`"
  }

  if is_numbered("r", name) { return "it looks like a register" }
  if is_numbered("p", name) {
    return "it looks like a predicate, and a guard is written `({name})`"
  }

  none
}

// Unlike `number_after`, this takes a number of any size.
fn is_numbered(prefix: Str, name: Str) -> Bool {
  digits = name.strip_prefix(prefix) else return false
  not digits.is_empty() and digits.bytes.all(c => c.is_digit())
}

// A token is a name, a number, or any other single character that isn't a space.
fn tokens_of(text: Str) -> List<Str> {
  var tokens = List<Str>(), rest = text.trim()
  while rest.bytes.decode_char(0) is some((_, char_size)) {
    size = max(rest.bytes.skip(0, name_bytes), char_size)
    tokens.push(rest[..size])
    rest = rest[size..].trim_start()
  }

  tokens
}

fn parse_instruction(mnemonic: Str, operands: [Str]) -> Instruction fails Mistake {
  if mnemonic == "mov" {
    [target, "=", ..] = operands else fail expected("mov r1 = r2")
    return with_right(with_register(Instruction { operation: :add }, target), operands[2..])
  }

  base = instruction_named(mnemonic)
    else fail Mistake { reason: "there's no instruction called {mnemonic}" }

  match base.operation.kind {
    :compute => {
      [target, "=", ..] = operands else fail expected("{mnemonic} r1 = r2, r3")
      with_operands(with_register(base, target), operands[2..])
    }
    :load => {
      [target, "=", ..] = operands else fail expected("{mnemonic} r1 = [r2 + 8]")
      (address, step) = cut_step(operands[2..])
      with_step(with_address(with_register(base, target), address), address, step)
    }
    :store => {
      (plain, step) = cut_step(operands)
      [.., "=", source] = plain else fail expected("{mnemonic} [r2 + 8] = r1")
      address = plain[..plain.size - 2]
      with_step(with_register(with_address(base, address), source), address, step)
    }
    :compare => match operands {
      [first, "=", ..] => with_operands(with_pair(base, first, "p0"), operands[2..])
      [first, ",", second, "=", ..] => with_operands(with_pair(base, first, second), operands[4..])
      else => fail expected("{mnemonic} p1, p2 = r1, r2")
    }
    :branch => if operands.size == 1 { base } else { fail expected("br label") }
    :halt => if operands.is_empty() { base } else { fail expected("halt") }
  }
}

// Returns the instruction that a mnemonic stands for, with no operands yet.
fn instruction_named(mnemonic: Str) -> Instruction? {
  match mnemonic.split('.').list()[..] {
    ["cmp", relation] => comparison(:cmp, relation)
    ["cmp", relation, "unc"] => comparison(:cmp_unc, relation)
    ["cmp", relation, "and"] => comparison(:cmp_and, relation)
    ["cmp", relation, "or"] => comparison(:cmp_or, relation)
    ["and"] => Instruction { operation: :bit_and }
    ["or"] => Instruction { operation: :bit_or }
    [name] if name != "cmp" and not name.has('_') => {
      Instruction { operation: try Operation.from_name(name) }
    }
    else => none
  }
}

fn comparison(operation: Operation, relation: Str) -> Instruction? {
  Instruction { operation, relation: try Relation.from_name(relation) }
}

// An instruction goes through this as soon as it has each part that could give it a flaw.
inline fn flawless(so_far: Instruction) -> Instruction fails Mistake {
  if so_far.flaw() is some(flaw) { fail Mistake { reason: flaw.description } }
  so_far
}

fn with_register(base: Instruction, name: Str) -> Instruction fails Mistake {
  flawless(Instruction { ..base, register: register_named(name) })
}

fn with_pair(base: Instruction, first: Str, second: Str) -> Instruction fails Mistake {
  flawless(Instruction { ..base, first: predicate_named(first), second: predicate_named(second) })
}

fn with_operands(base: Instruction, tokens: [Str]) -> Instruction fails Mistake {
  [left, ",", ..] = tokens else fail expected("r1, r2")
  with_right(Instruction { ..base, left: register_named(left) }, tokens[2..])
}

// Returns the tokens before the first comma, and those after it if there is one.
fn cut_step(tokens: [Str]) -> ([Str], [Str]?) {
  comma = tokens.find(",") else return (tokens, none)
  (tokens[..comma], tokens[comma + 1..])
}

fn with_step(plain: Instruction, address: [Str], step: [Str]?) -> Instruction fails Mistake {
  require plain.operation.kind is :load | :store and not plain.operation.steps

  amount = step else return plain
  if address is not ["[", _, "]"] {
    fail Mistake { reason: "an address can't have both an offset and a step" }
  }

  operation = plain.operation.stepping else never
  with_right(flawless(Instruction { ..plain, operation }), amount)
}

fn with_address(base: Instruction, tokens: [Str]) -> Instruction fails Mistake {
  ["[", left, .., "]"] = tokens else fail expected("[r2 + 8]")
  based = Instruction { ..base, left: register_named(left) }
  offset = tokens[2..tokens.size - 1]
  match offset {
    [] => based
    ["+", ..] => with_right(based, offset[1..])
    ["-", ..] => with_right(based, offset)
    else => fail expected("[r2 + 8]")
  }
}

fn with_right(base: Instruction, tokens: [Str]) -> Instruction fails Mistake {
  match tokens {
    [name] if name.starts_with("r") => {
      Instruction { ..base, right_is_register: true, right: register_named(name) }
    }
    [digits] => Instruction { ..base, constant: constant_from("", digits) }
    ["-", digits] => Instruction { ..base, constant: constant_from("-", digits) }
    else => fail Mistake { reason: "expected one register or one constant" }
  }
}

fn constant_from(sign: Str, digits: Str) -> i32 fails Mistake {
  number = match digits.strip_prefix("0x") {
    some(hex) => Int.parse_radix("{sign}{hex}", 16)
    none => "{sign}{digits}".to_int()
  }

  if number is some(wide) and i32.of(wide) is some(constant) { return constant }
  fail Mistake { reason: "{sign}{digits} isn't a signed 32-bit constant" }
}

fn register_named(name: Str) -> Register fails Mistake {
  if number_after("r", name) is some(number) and Register.of(number) is some(register) {
    return register
  }

  fail Mistake { reason: "{name} isn't a register, which would be r0 to r31" }
}

fn predicate_named(name: Str) -> Predicate fails Mistake {
  if number_after("p", name) is some(number) and Predicate.of(number) is some(predicate) {
    return predicate
  }

  fail Mistake { reason: "{name} isn't a predicate, which would be p0 to p63" }
}

fn number_after(prefix: Str, name: Str) -> u8? {
  digits = try name.strip_prefix(prefix)
  u8.of(try digits.to_u64())
}

fn expected(sample: Str) -> Mistake { Mistake { reason: "expected something like `{sample}`" } }
