// The order in which suggestions are offered.
import ./rules/suggestions { Advice }
import ./wording { headline }

// The best comes first. A pipe goes ahead of a move that does no better, whatever their costs,
// since no gutter has to be rehung for it.
pub fn ranked(offers: [Advice]) -> List<Advice> {
  moves = offers.filter(offer => offer.suggestion.pipe is none)
  ranks = offers.map(offer => {
    is_pipe = offer.suggestion.pipe is not none
    outdone = moves.filter(move => is_pipe and does_no_better(move, offer)).map(move => move.cost)
    cost = min(offer.cost, outdone.min() else offer.cost)
    (offer.left.count(it => it.is_urgent()), offer.left.size, cost, not is_pipe)
  })

  List
    .filled_by(offers.size, index => index)
    .sorted_by(index => ranks[index])
    .map(index => offers[index])
}

// Problems are the same if they read the same, though moving a downspout shifts them along the
// eave. Only a move of the pipe's own downspout can dry the same path.
fn does_no_better(move: Advice, pipe: Advice) -> Bool {
  move.suggestion.id == pipe.suggestion.id
    and headlines_left(move) == headlines_left(pipe)
    and spilled(move) >= spilled(pipe)
}

fn headlines_left(offer: Advice) -> List<Text> {
  offer.left.map(problem => headline(offer.suggestion.house.plan, problem)).sorted()
}

fn spilled(offer: Advice) -> Int { offer.left.sum(problem => problem.overflow()) }
