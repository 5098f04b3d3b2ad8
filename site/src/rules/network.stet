// Water running through a network of channels, with each source's share kept apart on the way.
//
// The network's nodes are its channels, in the order that water can reach them, and then the places
// on the ground. This file knows nothing of roofs.

// In steps of 2.5 mL an hour, which is what 25 cm² catch of a millimeter an hour. That's far finer
// than anything shown, so sums can be exact.
pub type Flow = Int where 0 <= it <= 1_000_000_000_000

// Water goes on to the node `next`, but whatever is over the capacity goes to the node `spill`.
pub data Channel { capacity: Flow, next: Size, spill: Size }

// All the water at a node, from every source.
pub spec fn load_at(water: [List<Flow>], node: Int) -> Int {
  water.sum(source => source.get(node) else 0)
}

// What a channel that has this load sends to a node.
pub spec fn sent(channel: Channel, load: Int, node: Int) -> Int {
  passed = min(load, channel.capacity)
  (if channel.next == node { passed } else { 0 })
    + if channel.spill == node { load - passed } else { 0 }
}

// What the first `count` channels send to a node.
pub spec fn sent_by(channels: [Channel], count: Int, water: [List<Flow>], node: Int) -> Int {
  range_list(0, min(count, channels.size))
    .sum(index => sent(channels[index], load_at(water, index), node))
}

// Takes the rain that falls straight into each node, in a list for each source. Returns, in the
// same way, all the water that reaches each node.
pub fn route(channels: [Channel], rain: [List<Flow>], node_count: Size) -> List<List<Flow>> {
  require channels.size <= node_count, every source in rain { source.size == node_count }
  require every index, channel in channels { leads_onward(channel, index, node_count) }

  // All of each source's rain reaches the ground, and no more than that.
  claim result.size == rain.size
  claim every source, water in result {
    water.size == node_count and water[channels.size..].sum() == rain[source].sum()
  }

  // Each node gets its own rain and what the channels send it. They pass on exactly what they can
  // hold, and spill the rest.
  claim every node in 0..node_count {
    load_at(result, node) == load_at(rain, node) + sent_by(channels, channels.size, result, node)
  }

  var reached = rain.map(source => source)
  for index, channel in channels {
    // All of a source's water is in the nodes that haven't been emptied yet.
    invariant every source, water in reached {
      water.size == node_count and water[index..].sum() == rain[source].sum()
    }

    invariant every node in 0..node_count {
      load_at(reached, node) == load_at(rain, node) + sent_by(channels, index, reached, node)
    }

    spec before = reached
    empty_channel(edit reached, channel, index, node_count)
    prove every node in 0..node_count {
      sent_by(channels, index, reached, node) == sent_by(channels, index, before, node)
    } by {
      sum_same(
        range_list(0, index),
        i => sent(channels[i], load_at(reached, i), node),
        i => sent(channels[i], load_at(before, i), node),
      )
    }
  }

  reached
}

fn leads_onward(channel: Channel, index: Int, node_count: Int) -> Bool {
  index < channel.next < node_count and index < channel.spill < node_count
}

// When a channel overflows, each source loses the same fraction of its water. The remainders are
// carried from one source to the next, so that the channel passes exactly its capacity.
fn empty_channel(edit reached: List<List<Flow>>, channel: Channel, index: Size, node_count: Size) {
  proved require leads_onward(channel, index, node_count)
  proved require every water in reached { water.size == node_count }
  claim reached.size == old reached.size
  claim every source, water in reached {
    water.size == node_count and water[index + 1..].sum() == (old reached)[source][index..].sum()
  }

  claim every node in 0..node_count {
    load_at(reached, node)
      == load_at(old reached, node) + sent(channel, load_at(old reached, index), node)
  }

  load = reached.sum(water => water[index])
  var carried = 0
  spec var passed = 0
  for source in 0..reached.size {
    invariant every done in 0..source {
      reached[done][index + 1..].sum() == (old reached)[done][index..].sum()
    }

    invariant if load > channel.capacity {
      0 <= carried < load
        and passed * load + carried == load_at((old reached)[..source], index) * channel.capacity
    } else {
      passed == load_at((old reached)[..source], index)
    }

    invariant every node in 0..node_count {
      load_at(reached, node)
        == load_at(old reached, node)
          + (if channel.next == node { passed } else { 0 })
          + if channel.spill == node { load_at((old reached)[..source], index) - passed } else { 0 }
    }

    // Most channels only ever see water from a source or two.
    var kept = reached[source][index]
    if kept == 0 { continue }
    if load > channel.capacity {
      share = kept * channel.capacity + carried
      (kept, carried) = (share / load, share % load)
    }

    pass_on(edit reached[source], channel, index, kept)
    spec passed += kept
  }

  // The last remainder is less than the load, so no rounding is left over.
  prove passed == min(load, channel.capacity)
}

fn pass_on(edit water: List<Flow>, channel: Channel, index: Size, kept: Flow) {
  proved require leads_onward(channel, index, water.size)
  claim water.size == old water.size and water[index + 1..].sum() == (old water)[index..].sum()
  claim every node, amount in water {
    amount
      == (old water)[node]
        + (if channel.next == node { kept } else { 0 })
        + if channel.spill == node { (old water)[index] - kept } else { 0 }
  }

  spilled: Flow = water[index] - kept
  water[channel.next] += kept
  water[channel.spill] += spilled
}
