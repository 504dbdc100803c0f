// Carries out a script's commands on a world.
import ./chains
import ./draft { Refusal }
import ./explanation { Explanation, Question }
import ./paper { ProofId }
import ./report
import ./review { Review }
import ./script { Command }
import ./world { World }

// `last_shown` has the results that were established when each laptop was last shown.
pub type Session { pub readonly world: World, last_shown: Map<Text, Set<Text>> }

pub data Mistake { message: Text }

// `explain` was asked to follow a proof that's suspended or disputed.
type UncountedProof { id: ProofId }

UncountedProof is Shown {
  fn text(self) -> Text { "{@id} doesn't count on this laptop" }
}

pub fn Session.new() -> Session { Session { world: World(), last_shown: Map() } }

// Returns what the line prints. A line with a mistake ends the script.
pub fn Session.run_line(edit self, line: [u8]) -> Text {
  {
    command = script.parse(line) else return ""
    @run(command)
  } catch e {
    fail Mistake { message: "{e}" }
  }
}

fn Session.run(edit self, command: Command) -> Text {
  match command {
    :laptops(names) => for name in names { @world.join(name) }
    :write(author, request) => @world.write(author, request)
    :show(name) => return @show(name)
    :explain(name, question) => return @explain(name, question)
    :crash(name) => @world.crash(name)
    :restart(name) => @world.restart(name)
    :split(groups) => @world.split(groups)
    :faults(faults) => @world.set_faults(faults)
    :seed(seed) => @world.seed(seed)
    :tick(count) => for _ in 0..count { @world.tick() }
    :sync => return @sync()
  }

  ""
}

fn Session.sync(edit self) -> Text {
  @world.sync()
  report.synced(@world.network.now, @world.network.tally)
}

fn Session.show(edit self, name: Str) -> Text {
  paper = @world.paper(name)
  review = Review.of(paper)
  established = chains.names(review.reading_order)
  withdrawn = @last_shown.get(name)?.difference(established).keys() else []
  @last_shown[name] = established
  report.show(name, paper, review, withdrawn)
}

fn Session.explain(self, name: Str, question: Question) -> Text {
  paper = @world.paper(name)
  if not paper.statements.has(question.goal()) { fail Refusal.unknown_result(question.goal()) }
  explanation = match question {
    :about(goal) => Explanation.of(paper, goal)
    :by_proof(id) => {
      if not paper.has_proof(id) { fail Refusal.unknown_proof(id) }
      Explanation.by_proof(paper, id) else fail UncountedProof { id }
    }
  }

  report.explain(name, paper, question, explanation)
}
