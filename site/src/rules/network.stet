// Water running through a network of channels, with each source's share kept apart on the way.
//
// The network's nodes are its channels, in the order that water can reach them, and then the places
// on the ground. This file knows nothing of roofs.

// In steps of 2.5 mL an hour, which is what 25 cm² catch of a millimeter an hour. That's far finer
// than anything shown, so sums can be exact.
pub type Flow = Int where 0 <= it <= 1_000_000_000_000

// Water goes on to the node `next`, but whatever is over the capacity goes to the node `spill`.
pub data Channel { capacity: Flow, next: Size, spill: Size }

// Takes the rain that falls straight into each node, in a list for each source. Returns, in the
// same way, all the water that reaches each node.
pub fn route(channels: [Channel], rain: [List<Flow>], node_count: Size) -> List<List<Flow>> {
  require channels.size <= node_count, every source in rain { source.size == node_count }
  require every index, channel in channels { leads_onward(channel, index, node_count) }

  // All of each source's rain reaches the ground, and no more than that.
  claim result.size == rain.size
  claim every source, water in result {
    water.size == node_count and water[channels.size..].sum() == rain[source].sum()
  }

  var reached = rain.map(source => source)
  for index, channel in channels {
    // All of a source's water is in the nodes that haven't been emptied yet.
    invariant every source, water in reached {
      water.size == node_count and water[index..].sum() == rain[source].sum()
    }

    empty_channel(edit reached, channel, index, node_count)
  }

  reached
}

fn leads_onward(channel: Channel, index: Int, node_count: Int) -> Bool {
  index < channel.next < node_count and index < channel.spill < node_count
}

// When a channel overflows, each source loses the same fraction of its water. The remainders are
// carried from one source to the next, so that the channel passes exactly its capacity.
fn empty_channel(edit reached: List<List<Flow>>, channel: Channel, index: Size, node_count: Size) {
  proved require leads_onward(channel, index, node_count)
  proved require every water in reached { water.size == node_count }
  claim reached.size == old reached.size
  claim every source, water in reached {
    water.size == node_count and water[index + 1..].sum() == (old reached)[source][index..].sum()
  }

  load = reached.sum(water => water[index])
  var carried = 0
  for source in 0..reached.size {
    // Most channels only ever see water from a source or two.
    var kept = reached[source][index]
    if kept == 0 { continue }
    if load > channel.capacity {
      share = kept * channel.capacity + carried
      (kept, carried) = (share / load, share % load)
    }

    pass_on(edit reached[source], channel, index, kept)
  }
}

fn pass_on(edit water: List<Flow>, channel: Channel, index: Size, kept: Flow) {
  proved require leads_onward(channel, index, water.size)
  claim water.size == old water.size and water[index + 1..].sum() == (old water)[index..].sum()

  spilled: Flow = water[index] - kept
  water[channel.next] += kept
  water[channel.spill] += spilled
}
