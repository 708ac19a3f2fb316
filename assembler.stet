// Turns assembly text into program bytes. README.md describes the language.

import ./instruction { Instruction, Operation, Predicate, Register, Relation }
import ./program { issue_width }

pub data BadAssembly { line: Size, reason: Text }

pub BadAssembly is Shown {
  fn text(self) -> Text { "line {@line}: {@reason}" }
}

// A BadAssembly that doesn't know its line yet.
type Mistake { reason: Text }

// A branch names a label, whose group may not be known until the end of the source. Every other
// mistake is found as it's read, so the first in the text is the one that's reported.
type Statement { instruction: Instruction, label: Text?, line: Size }
  claim @instruction.flaw() is none and (@label is none or @instruction.operation is :br)

// No group is empty, so the count of groups can't overflow.
type Listing {
  statements: List<Statement> = [],
  labels: Map<Text, Size> = Map(),
  finished_groups: Size = 0,
  open_slots: Size = 0,
} where finished_groups + open_slots <= statements.size

pub fn assemble(source: Str) -> List<u8> fails BadAssembly {
  var listing = Listing {}
  for index, text in with_line_feeds(source).lines() {
    line = index + 1
    listing.add_line(text, line) catch mistake { fail BadAssembly { line, reason: mistake.reason } }
  }

  listing.end_group()
  var bytes = List<u8>()
  for statement in listing.statements {
    word = listing.word_for(statement) catch mistake {
      fail BadAssembly { line: statement.line, reason: mistake.reason }
    }

    bytes.put_le64(word)
  }

  bytes
}

// `lines` doesn't split at a lone CR, so a comment would run on past one.
fn with_line_feeds(source: Str) -> Text { source.replace("\r\n", "\n").replace("\r", "\n") }

fn Listing.add_line(edit self, text: Str, line: Size) fails Mistake {
  (code, _) = text.cut('#')
  for index, group in code.split_text(";;") {
    if index > 0 { @end_group() }
    for statement in group.split(';') { @add_statement(statement, line) }
  }
}

fn Listing.add_statement(edit self, text: Str, line: Size) fails Mistake {
  tokens = tokens_of(@add_labels(text))
  if tokens.is_empty() { return }
  if @open_slots >= issue_width {
    fail Mistake { reason: "a group has at most {issue_width} instructions, so end it with ;;" }
  }

  @statements.push(parse_statement(tokens, line))
  @open_slots += 1
}

// Adds the labels that the text starts with, and returns the rest of it.
fn Listing.add_labels(edit self, text: Str) -> Str fails Mistake {
  var rest = text
  while cut_label(rest) is some((name, after)) {
    @add_label(name)
    rest = after
  }

  rest
}

fn Listing.add_label(edit self, name: Str) fails Mistake {
  // This comes first, since the advice to put ;; before a label is wrong for a bad name.
  if why_not_a_label(name) is some(why) {
    fail Mistake { reason: "{name} can't be a label, because {why}" }
  }

  if @open_slots > 0 {
    fail Mistake { reason: "{name} is inside a group, so put ;; before it" }
  }

  if @labels.has(name) {
    fail Mistake { reason: "there's already a label called {name}" }
  }

  @labels[name] = @finished_groups
}

fn Listing.end_group(edit self) {
  if @open_slots == 0 { return }
  @statements[@statements.size - 1].instruction.ends_group = true
  @open_slots = 0
  @finished_groups += 1
}

fn Listing.word_for(self, statement: Statement) -> u64 fails Mistake {
  var resolved = statement.instruction
  if statement.label is some(name) {
    target = @labels.get(name) else fail Mistake { reason: "there's no label called {name}" }
    resolved.constant = i32.of(target) else fail Mistake { reason: "{name} is out of reach" }
  }

  resolved.encode()
}

const name_bytes = ascii_set_where(c => c is 'a'..='z' | 'A'..='Z' | '0'..='9' | '_' | '.')

// Returns the name of the label that the text starts with, and what follows its colon. The name can
// be anything with no space in it, even a colon, so that a bad one is reported whole.
fn cut_label(text: Str) -> (Str, Str)? {
  claim if result is some((_, after)) { after.size < text.size }

  code = text.trim_start()
  if code.is_empty() { return none }
  colon = 1 + (try code.bytes[1..].find(':'))
  name = code[..colon].trim_end()
  if name.words().count() == 1 { (name, code[colon + 1..]) } else { none }
}

// Returns none if the name is allowed.
fn why_not_a_label(name: Str) -> Text? {
  if not name.bytes.all(c => name_bytes.has(c)) {
    return "a name has only ASCII letters, digits, `_` and `.`"
  }

  if name.bytes is ['0'..='9', ..] { return "it begins with a digit" }
  if name == "halt" {
    return "it's an instruction by itself, which is written `halt;`"
  }

  if is_numbered("r", name) { return "it looks like a register" }
  if is_numbered("p", name) {
    return "it looks like a predicate, and a guard is written `({name})`"
  }

  none
}

// Unlike `number_after`, this takes a number of any size.
fn is_numbered(prefix: Str, name: Str) -> Bool {
  digits = name.strip_prefix(prefix) else return false
  not digits.is_empty() and digits.bytes.all(c => c.is_digit())
}

// A token is a name, a number, or any other single character that isn't a space.
fn tokens_of(text: Str) -> List<Str> {
  var tokens = List<Str>(), rest = text.trim()
  while rest.bytes.decode_char(0) is some((_, char_size)) {
    size = max(rest.bytes.skip(0, name_bytes), char_size)
    tokens.push(rest[..size])
    rest = rest[size..].trim_start()
  }

  tokens
}

fn parse_statement(tokens: [Str], line: Size) -> Statement fails Mistake {
  (guard, rest) = cut_guard(tokens)
  [mnemonic, ..] = rest else fail Mistake { reason: "a guard needs an instruction after it" }
  (parsed, label) = parse_instruction(mnemonic, rest[1..])
  Statement { instruction: Instruction { ..parsed, guard }, label, line }
}

// Returns the guard, which is p0 if none is written, and the tokens after it.
fn cut_guard(tokens: [Str]) -> (Predicate, [Str]) fails Mistake {
  if tokens is not ["(", ..] { return (0, tokens) }
  ["(", name, ")", ..] = tokens else fail bad_guard()
  guard = predicate_named(name)
  if tokens[3..] is ["(", ..] { fail bad_guard() }
  (guard, tokens[3..])
}

fn bad_guard() -> Mistake {
  Mistake {
    reason: "an instruction has at most one guard, which is one predicate in brackets, "
      + "such as `(p1)`",
  }
}

// Returns the instruction, and its label if it's a branch. The order of the lines in each arm
// decides which mistake is reported: first a wrong shape, and then each part from left to right.
fn parse_instruction(mnemonic: Str, operands: [Str]) -> (Instruction, Str?) fails Mistake {
  if mnemonic == "mov" { return (parse_mov(operands), none) }
  var parsed = instruction_named(mnemonic)
    else fail Mistake { reason: "there's no instruction called {mnemonic}" }

  match parsed.operation.kind {
    :compute => {
      [target, "=", ..] = operands else fail expected("{mnemonic} r1 = r2, r3")
      read_register(edit parsed, target)
      read_operands(edit parsed, operands[2..])
    }
    :load => {
      [target, "=", ..] = operands else fail expected("{mnemonic} r1 = [r2 + 8]")
      (address, step) = cut_step(operands[2..])
      read_register(edit parsed, target)
      read_address(edit parsed, address)
      read_step(edit parsed, address, step)
    }
    :store => {
      (plain, step) = cut_step(operands)
      [.., "=", source] = plain else fail expected("{mnemonic} [r2 + 8] = r1")
      address = plain[..plain.size - 2]
      read_address(edit parsed, address)
      read_register(edit parsed, source)
      read_step(edit parsed, address, step)
    }
    :compare => {
      (first, second, compared) = match operands {
        [one, "=", ..] => (one, "p0", operands[2..])
        [one, ",", other, "=", ..] => (one, other, operands[4..])
        else => fail expected("{mnemonic} p1, p2 = r1, r2")
      }

      read_pair(edit parsed, first, second)
      read_operands(edit parsed, compared)
    }
    :branch => {
      [label] = operands else fail expected("br label")
      return (parsed, label)
    }
    :halt => if not operands.is_empty() { fail expected("halt") }
  }

  (parsed, none)
}

// A `mov` is an `add` whose left operand is r0.
fn parse_mov(operands: [Str]) -> Instruction fails Mistake {
  [target, "=", ..] = operands else fail expected("mov r1 = r2")
  var parsed = Instruction { operation: :add }
  read_register(edit parsed, target)
  read_right(edit parsed, operands[2..])
  parsed
}

// Returns the instruction that a mnemonic stands for, with no operands yet.
fn instruction_named(mnemonic: Str) -> Instruction? {
  match mnemonic.split('.').list()[..] {
    ["cmp", relation] => comparison(:cmp, relation)
    ["cmp", relation, "unc"] => comparison(:cmp_unc, relation)
    ["cmp", relation, "and"] => comparison(:cmp_and, relation)
    ["cmp", relation, "or"] => comparison(:cmp_or, relation)
    ["and"] => Instruction { operation: :bit_and }
    ["or"] => Instruction { operation: :bit_or }
    [name] if name != "cmp" and not name.has('_') => {
      Instruction { operation: try Operation.from_name(name) }
    }
    else => none
  }
}

fn comparison(operation: Operation, relation: Str) -> Instruction? {
  Instruction { operation, relation: try Relation.from_name(relation) }
}

// This is called as soon as an instruction has each part that could give it a flaw.
inline fn refuse_flaw(so_far: Instruction) fails Mistake {
  if so_far.flaw() is some(flaw) { fail Mistake { reason: flaw.description } }
}

fn read_register(edit parsed: Instruction, name: Str) fails Mistake {
  parsed.register = register_named(name)
  refuse_flaw(parsed)
}

fn read_pair(edit parsed: Instruction, first: Str, second: Str) fails Mistake {
  parsed.first = predicate_named(first)
  parsed.second = predicate_named(second)
  refuse_flaw(parsed)
}

fn read_operands(edit parsed: Instruction, tokens: [Str]) fails Mistake {
  [left, ",", ..] = tokens else fail expected("r1, r2")
  parsed.left = register_named(left)
  read_right(edit parsed, tokens[2..])
}

// Returns the tokens before the first comma, and those after it if there is one.
fn cut_step(tokens: [Str]) -> ([Str], [Str]?) {
  comma = tokens.find(",") else return (tokens, none)
  (tokens[..comma], tokens[comma + 1..])
}

fn read_step(edit parsed: Instruction, address: [Str], step: [Str]?) fails Mistake {
  require parsed.operation.stepping is not none

  amount = step else return
  if address is not ["[", _, "]"] {
    fail Mistake { reason: "an address can't have both an offset and a step" }
  }

  parsed.operation = parsed.operation.stepping else never
  refuse_flaw(parsed)
  read_right(edit parsed, amount)
}

fn read_address(edit parsed: Instruction, tokens: [Str]) fails Mistake {
  ["[", left, .., "]"] = tokens else fail expected("[r2 + 8]")
  parsed.left = register_named(left)
  offset = tokens[2..tokens.size - 1]
  match offset {
    [] => {}
    ["+", ..] => read_right(edit parsed, offset[1..])
    ["-", ..] => read_right(edit parsed, offset)
    else => fail expected("[r2 + 8]")
  }
}

fn read_right(edit parsed: Instruction, tokens: [Str]) fails Mistake {
  match tokens {
    [name] if name.starts_with("r") => {
      parsed.right = register_named(name)
      parsed.right_is_register = true
    }
    [digits] => parsed.constant = constant_from("", digits)
    ["-", digits] => parsed.constant = constant_from("-", digits)
    else => fail Mistake { reason: "expected one register or one constant" }
  }
}

fn constant_from(sign: Str, digits: Str) -> i32 fails Mistake {
  number = match digits.strip_prefix("0x") {
    some(hex) => Int.parse_radix("{sign}{hex}", 16)
    none => "{sign}{digits}".to_int()
  }

  if number is some(wide) and i32.of(wide) is some(constant) { return constant }
  fail Mistake { reason: "{sign}{digits} isn't a signed 32-bit constant" }
}

fn register_named(name: Str) -> Register fails Mistake {
  if number_after("r", name) is some(number) and Register.of(number) is some(register) {
    return register
  }

  fail Mistake { reason: "{name} isn't a register, which would be r0 to r31" }
}

fn predicate_named(name: Str) -> Predicate fails Mistake {
  if number_after("p", name) is some(number) and Predicate.of(number) is some(predicate) {
    return predicate
  }

  fail Mistake { reason: "{name} isn't a predicate, which would be p0 to p63" }
}

fn number_after(prefix: Str, name: Str) -> u8? {
  digits = try name.strip_prefix(prefix)
  u8.of(try digits.to_u64())
}

fn expected(sample: Str) -> Mistake { Mistake { reason: "expected something like `{sample}`" } }
