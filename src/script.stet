// The language that drives a simulation, which has one command on each line. README.md lists them.
import ./characters {
  LineError, NameError, decode_line, is_visible, looks_like_several_lines, name,
}
import ./draft { Declaration, Request }
import ./explanation { Question }
import ./network { Delay, Faults, LossPercent, Percent }
import ./paper { ProofId }

part specs/script

pub type Command =
  | laptops(List<Text>)
  | write(author: Text, Request)
  | show(Text)
  | explain(laptop: Text, Question)
  | crash(Text)
  | restart(Text)
  | split(List<List<Text>>)
  | faults(Faults)
  | seed(Int)
  | tick(Size)
  | sync

pub type SyntaxError =
  | command
  | request
  | declaration
  | new_proof
  | old_proof
  | split
  | faults
  | number

pub SyntaxError is Shown {
  fn text(self) -> Text {
    match self {
      :command => "expected `AUTHOR: EDIT`, `laptops LAPTOP...`, `show LAPTOP`, "
        + "`explain LAPTOP NAME`, `crash LAPTOP`, `restart LAPTOP`, `split`, `heal`, `network`, "
        + "`seed N`, `tick N` or `sync`"
      :request => "expected `assume`, `state`, `prove`, `recheck` or `retract` after the author"
      :declaration => "expected `NAME: WORDING` after `assume` or `state`"
      :new_proof => "expected `prove NAME by LABEL`, and then perhaps `from NAME, ...`"
      :old_proof => "expected `NAME by LABEL` or `NAME by AUTHOR/LABEL`"
      :split => "expected `split LAPTOP... | LAPTOP...`, with no laptop named twice"
      :faults => "expected `network loss 0-99 repeat 0-100 delay 0-100`"
      :number => "expected a whole number from 0 to 2^56"
    }
  }
}

// Returns none for a blank line or a comment.
pub fn parse(bytes: [u8]) -> Command? {
  claim if succeeds and result is some(command) { has_visible_names(command) }
  claim if bytes.utf8() is some(decoded) {
    (fails LineError(:line_break)) == looks_like_several_lines(decoded.chars.remaining())
  }

  line = decode_line(bytes).trim()
  if line.is_empty() or line.starts_with("#") { return none }
  (first, rest) = first_word(line)
  if first.strip_suffix(":") is some(author) { return :write(name(author), request(author, rest)) }

  words = line.words().list()
  match words {
    ["laptops", _, ..] => :laptops(names(words[1..]))
    ["show", laptop] => :show(name(laptop))
    ["explain", laptop, goal] => :explain(name(laptop), :about(name(goal)))
    ["explain", laptop, goal, "by", source] =>
      :explain(name(laptop), :by_proof(proof_id(laptop, goal, source)))
    ["crash", laptop] => :crash(name(laptop))
    ["restart", laptop] => :restart(name(laptop))
    ["split", ..] => :split(groups(rest))
    ["heal"] => :split([])
    ["network", ..] => :faults(faults(words[1..]))
    ["seed", seed] => :seed(number(seed))
    ["tick", count] => :tick(number(count))
    ["sync"] => :sync
    else => fail SyntaxError.command
  }
}

fn request(author: Str, text: Str) -> Request {
  (verb, rest) = first_word(text)
  match verb {
    "assume" => declaration(rest, is_assumed: true)
    "state" => declaration(rest, is_assumed: false)
    "prove" => new_proof(rest)
    "recheck" => :recheck(old_proof(author, rest))
    "retract" => :retract(old_proof(author, rest))
    else => fail SyntaxError.request
  }
}

// The separator has a space, so that a name can have a colon in it, as in lem:zorn.
fn declaration(text: Str, is_assumed: Bool) -> Request {
  (subject, some(wording)) = text.cut_text(": ") else fail SyntaxError.declaration
  :declare(name(subject.trim()), Declaration { wording: wording.trim(), is_assumed })
}

fn new_proof(text: Str) -> Request {
  words = text.words().list()
  match words {
    [subject, "by", label] => :write_proof(name(subject), name(label), [])
    [subject, "by", label, "from", _, ..] =>
      :write_proof(name(subject), name(label), names(words[4..]))
    else => fail SyntaxError.new_proof
  }
}

fn old_proof(default_author: Str, text: Str) -> ProofId {
  [subject, "by", source] = text.words().list() else fail SyntaxError.old_proof
  proof_id(default_author, subject, source)
}

// The source is LABEL or AUTHOR/LABEL.
fn proof_id(default_author: Str, subject: Str, source: Str) -> ProofId {
  (author, label) = match source.cut('/') {
    (owner, some(theirs)) => (owner, theirs)
    (own, none) => (default_author, own)
  }

  ProofId { name: name(subject), author: name(author), label: name(label) }
}

fn groups(text: Str) -> List<List<Text>> {
  if text.split('|').any(side => side.is_blank()) { fail SyntaxError.split }
  sides = text.split('|').map(side => names(side.words().list()))
  everyone = sides.flat_map(side => side)
  if Set.of(everyone).size < everyone.size { fail SyntaxError.split }
  sides
}

fn faults(words: [Str]) -> Faults {
  ["loss", loss, "repeat", repeat, "delay", delay] = words else fail SyntaxError.faults
  Faults {
    loss: LossPercent.of(number(loss)) else fail SyntaxError.faults,
    repeat: Percent.of(number(repeat)) else fail SyntaxError.faults,
    delay: delay_ticks(delay),
  }
}

// A delay that's too large for `number` to read is over the limit like any other.
fn delay_ticks(word: Str) -> Delay {
  digits = word.trim_prefix("+")
  is_whole = not digits.is_empty() and digits.bytes.all(byte => byte.is_digit())
  ticks = number(word) catch error {
    fail if is_whole { SyntaxError.faults } else { error }
  }

  Delay.of(ticks) else fail SyntaxError.faults
}

// One or more names, with spaces or commas between them.
fn names(words: [Str]) -> List<Text> {
  claim if succeeds { are_visible(result) }

  var found = List<Text>()
  for word in words {
    for piece in word.split(',') {
      if not piece.is_empty() { found.push(name(piece)) }
    }
  }

  if found.is_empty() { fail NameError.bad_name }
  found
}

fn number(word: Str) -> Size {
  Size.of(word.to_int() else fail SyntaxError.number) else fail SyntaxError.number
}

fn first_word(text: Str) -> (Str, Str) {
  end = text.bytes.find_where(byte => byte.is_space()) else text.size
  (text[..end], text[end..].trim_start())
}
