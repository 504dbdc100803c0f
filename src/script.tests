import ./samples { assume, state }

expect parse("  ") is none
expect parse(" # ann: state x: y") is none
expect parse("laptops ann, bob cat") == :laptops(["ann", "bob", "cat"])
expect parse("split ann|bob cat") == :split([["ann"], ["bob", "cat"]])
expect parse("explain ann lem:zorn") == :explain("ann", :about("lem:zorn"))
expect parse("heal") == :split([])
expect parse("\ttick  12 ") == :tick(12)

expect parse("network loss 99 repeat 100 delay 0")
  == :faults(Faults { loss: 99, repeat: 100, delay: 0 })

test "a wording is the rest of its line, whatever that holds" {
  expect parse("ann: assume ax:1:   f: ℕ → ℕ has #fixed | 2 ")
    == :write("ann", assume("ax:1", "f: ℕ → ℕ has #fixed | 2"))
  expect parse("sync: state Erdős: by from") == :write("sync", state("Erdős", "by from"))
}

test "a statement's name ends at the first colon that has a space after it" {
  expect parse("ann: assume ax: f: X -> Y") == :write("ann", assume("ax", "f: X -> Y"))
  expect parse("ann: assume ax:f: X -> Y") == :write("ann", assume("ax:f", "X -> Y"))
}

test "a proof is the author's own unless another is named" {
  expect parse("ann: prove a by p") == :write("ann", :write_proof("a", "p", []))
  expect parse("ann: prove a by p from b, c") == :write("ann", :write_proof("a", "p", ["b", "c"]))
  id = ProofId { name: "a", author: "ann", label: "p" }
  expect parse("ann: recheck a by p") == :write("ann", :recheck(id))
  expect parse("bob: retract a by ann/p") == :write("bob", :retract(id))
  expect parse("explain\tann  a by p") == :explain("ann", :by_proof(id))
  expect parse("explain bob a by ann/p") == :explain("bob", :by_proof(id))
}

fn each_awkward_name() -> Str { each("a", "by", "from", "lem:zorn", "Erdős") }

test "a proof's printed name reads back as that proof" {
  id = ProofId {
    name: each_awkward_name(),
    author: each_awkward_name(),
    label: each_awkward_name(),
  }

  expect parse("ann: recheck {id}") == :write("ann", :recheck(id))
  expect parse("ann: retract {id}") == :write("ann", :retract(id))
  expect parse("explain ann {id}") == :explain("ann", :by_proof(id))
}

// Each mistake gets its own message.
test parse {
  [0xff]                              => fails :not_utf8
  "dance"                             => fails :command
  "show"                              => fails :command
  "show ann bob"                      => fails :command
  "laptops"                           => fails :command
  "sync now"                          => fails :command
  "explain"                           => fails :command
  "explain ann"                       => fails :command
  "explain ann lem thm"               => fails :command
  "ann:"                              => fails :request
  "ann: guess a"                      => fails :request
  "ann: state a"                      => fails :declaration
  "ann: assume a: "                   => fails :declaration
  "ann: prove a from b"               => fails :new_proof
  "ann: prove a by p from"            => fails :new_proof
  "ann: recheck a"                    => fails :old_proof
  "ann: state a b: c"                 => fails :bad_name
  "ann: prove a by p from ,"          => fails :bad_name
  "ann: prove a by bob/p"             => fails :bad_name
  "laptops #1"                        => fails :bad_name
  "split"                             => fails :split
  "split ann |"                       => fails :split
  "split ann | ann"                   => fails :split
  "network loss 5"                    => fails :faults
  "network loss 100 repeat 0 delay 0" => fails :faults
  "network loss 0 repeat 101 delay 0" => fails :faults
  "tick -1"                           => fails :number
  "seed x"                            => fails :number
  "tick 99999999999999999999"         => fails :number
}

test "explain takes just one proof, after by" {
  expect parse("explain ann a {each("by", "by p q", "from p")}") fails :command
  expect parse("explain ann a by {each("/p", "bob/", "bob/p/q")}") fails :bad_name
}

test "the most delay is 100 ticks" {
  start = "network loss 20 repeat 10 delay"
  expect parse("{start} 100") == :faults(Faults { loss: 20, repeat: 10, delay: 100 })
  too_long = each("101", "1000000000000", "99999999999999999999", "+99999999999999999999")
  expect parse("{start} {too_long}") fails :faults
  expect parse("{start} {each("-1", "+", "soon")}") fails :number
}

test "no line causes a panic" (rest: Text) {
  start =
    each("", "ann: ", "ann: state ", "ann: prove a by p from ", "ann: retract a by ", "split ")
  _ = parse("{start}{rest}") catch _ { none }
}
