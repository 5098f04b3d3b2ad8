// The order of the offers.
import ../rules/placement { Offer }
import ../wording { headline }

// The best comes first. A pipe goes ahead of a move that does no better, whatever their costs,
// since no gutter has to be rehung for it.
pub fn ranked(offers: [Offer]) -> List<Offer> {
  moves = offers.filter(offer => offer.placement.pipe is none)
  ranks = offers.map(offer => {
    is_pipe = offer.placement.pipe is not none
    outdone = moves.filter(move => is_pipe and does_no_better(move, offer)).map(move => move.cost)
    cost = min(offer.cost, outdone.min() else offer.cost)
    (offer.left.count(it => it.is_urgent()), offer.left.size, cost, not is_pipe)
  })

  List
    .filled_by(offers.size, index => index)
    .sorted_by(index => ranks[index])
    .map(index => offers[index])
}

// Problems are the same if they read the same, though moving a downspout shifts them along the
// eave. Only a move of the pipe's own downspout can dry the same path.
fn does_no_better(move: Offer, pipe: Offer) -> Bool {
  move.placement.id == pipe.placement.id
    and headlines_left(move) == headlines_left(pipe)
    and spilled(move) >= spilled(pipe)
}

fn headlines_left(offer: Offer) -> List<Text> {
  offer.left.map(problem => headline(offer.placement.house.plan, problem)).sorted()
}

fn spilled(offer: Offer) -> Int { offer.left.sum(problem => problem.overflow()) }
