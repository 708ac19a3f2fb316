// Draws instructions, and writes each both as text and as bits. It goes by README.md alone, and
// shares no code with the package.

import random { Rng }

const arithmetic: List<Text> = [
  "add", "sub", "mul", "div", "rem", "and", "or", "xor", "shl", "shr", "sar",
]

const relations: List<Text> = ["eq", "ne", "lt", "le", "gt", "ge", "ltu", "leu", "gtu", "geu"]
const comparisons: List<Text> = ["", ".unc", ".and", ".or"]

// Some text, and the bits of a word that it stands for.
pub data Piece { text: Text, bits: Int }

fn any_register(edit rng: Rng, place: Int, lowest: Int = 0) -> Piece {
  number = rng.between(lowest, 31)
  Piece { text: "r{number}", bits: number << place }
}

fn any_right(edit rng: Rng) -> Piece {
  if rng.chance(0.5) {
    register = any_register(edit rng, 32)
    return Piece { ..register, bits: register.bits | (1 << 31) }
  }

  number = Int(i32.wrap(rng.next())) >> rng.below(32)
  sign = if number < 0 { "-" } else { "" }
  digits = if rng.chance(0.5) { "{number.abs()}" } else { "0x{number.abs().hex(1)}" }
  Piece { text: "{sign}{digits}", bits: number << 32 }
}

// Returns an instruction without its guard or its stop bit.
pub fn any_instruction(edit rng: Rng, group_count: Int) -> Piece {
  written = any_register(edit rng, 14, lowest: 1)
  left = any_register(edit rng, 26)
  right = any_right(edit rng)
  operands = left.bits | right.bits
  pointer = any_register(edit rng, 26, lowest: 1)
  match rng.below(8) {
    0 => {
      at = rng.below(arithmetic.size)
      text = "{arithmetic[at]} {written.text} = {left.text}, {right.text}"
      Piece { text, bits: (0x01 + at) | written.bits | operands }
    }
    1 => {
      at = rng.below(4)
      text = "ld{1 << at} {written.text} = [{left.text} + {right.text}]"
      Piece { text, bits: (0x10 + at) | written.bits | operands }
    }
    2 => {
      at = rng.below(4)
      stored = any_register(edit rng, 14)
      text = "st{1 << at} [{left.text} + {right.text}] = {stored.text}"
      Piece { text, bits: (0x18 + at) | stored.bits | operands }
    }
    3 => {
      comparison = any_comparison(edit rng)
      text = "{comparison.text} = {left.text}, {right.text}"
      Piece { text, bits: comparison.bits | operands }
    }
    4 => {
      target = rng.below(group_count + 1)
      Piece { text: "br group_{target}", bits: 0x20 | (target << 32) }
    }
    5 => {
      at = rng.below(4)
      var loaded = written
      while loaded.text == pointer.text { loaded = any_register(edit rng, 14, lowest: 1) }
      text = "ld{1 << at} {loaded.text} = [{pointer.text}], {right.text}"
      Piece { text, bits: (0x14 + at) | loaded.bits | pointer.bits | right.bits }
    }
    6 => {
      at = rng.below(4)
      stored = any_register(edit rng, 14)
      text = "st{1 << at} [{pointer.text}] = {stored.text}, {right.text}"
      Piece { text, bits: (0x1c + at) | stored.bits | pointer.bits | right.bits }
    }
    else => Piece { text: "halt", bits: 0x21 }
  }
}

// Returns what comes before a comparison's `=`.
fn any_comparison(edit rng: Rng) -> Piece {
  kind = rng.below(comparisons.size)
  relation = rng.below(relations.size)
  first = rng.below(64)
  second = (first + rng.between(1, 63)) % 64
  Piece {
    text: "cmp.{relations[relation]}{comparisons[kind]} p{first}, p{second}",
    bits: (0x40 + 0x10 * kind + relation) | (first << 14) | (second << 20),
  }
}
