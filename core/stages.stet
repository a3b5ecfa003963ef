// The three stages of a tick: pruning, moving and growing.

part of growfold

// A short starting edge gains its first point once it has grown by this factor.
const first_split_growth = 1.6

fn Growth.prune_all(edit self) {
  claim @follows(old self) and @loops.nodes.size == old @loops.nodes.size

  for id in @loops.all_points() { @prune(id) }
}

// Removes a point that has been squeezed against a neighbor. Of the two, the younger one goes.
fn Growth.prune(edit self, id: Size) {
  node = @loops.nodes[id]
  gap = if @is_starting_point(id) { @scale.starting_prune_gap } else { @scale.grown_prune_gap }
  older = if node.previous < id and @length_after(node.previous) < gap {
    node.previous
  } else if node.next < id and @length_after(id) < gap {
    node.next
  } else {
    return
  }

  // It stays if the older one is too far from where it belongs to stand in for it.
  tether =
    @bodies[older].tether.within_both(@bodies[id].tether, @bodies[older].position) else return
  if @loops.remove(id) {
    @bodies[older].tether = tether
    @bodies[node.previous].join(@bodies[id], @bodies[node.next])
  }
}

fn Growth.move_all(edit self, ids: [Size]) {
  claim @follows(old self) and @keeps_the_points_of(old self)

  // All the forces are found before anything moves, or points would drift along their loops.
  huddles = forces.apply(@loops, @scale, edit @bodies)
  stirred = huddles.stirred_by_growth(@loops, ids, @bodies)
  for id in ids {
    edit body = @bodies[id]
    is_stirred = stirred[@loops.nodes[id].loop_number]
    body.tether.follow_growth(body.position, is_stirred, body.memory, @scale)
    body.accelerate(@scale)
    @advance(id)
  }
}

// Moves a point by its velocity, or stops it if something is in the way.
fn Growth.advance(edit self, id: Size) {
  edit body = @bodies[id]
  target = body.position.plus(body.velocity)
  if target.nearest_spot() is some(spot)
      and (spot == @loops.nodes[id].spot or @loops.move(id, spot)) {
    body.position = target
  } else {
    body.velocity = Vector {}
  }
}

fn Growth.grow_all(edit self, ids: [Size], rate_at: fn(Spot) -> F64) {
  claim @follows(old self) and @keeps_the_points_of(old self)
  claim ask_rate.calls.size == ids.size

  for done, id in ids {
    invariant ask_rate.calls.size == done

    spot = @bud(id)
    rate = ask_rate(spot, rate_at)
    if rate > 0.0 { @grow(id, spot, rate) } else { @bodies[id].pause(@length_after(id)) }
  }
}

// Claims can't name a callback's calls, but they can name this function's.
fn ask_rate(spot: Spot, rate_at: fn(Spot) -> F64) -> F64 { rate_at(spot) }

// Chooses where an edge would gain a point. That's near the middle of a short edge, and almost
// anywhere on a long one, so that it finds a small patch of growth that it passes through.
fn Growth.bud(edit self, id: Size) -> Spot {
  node = @loops.nodes[id]
  from = Vector.at(node.spot)
  along = Vector.at(@loops.nodes[node.next].spot).minus(from)
  margin = 0.4 * min(1.0, @scale.middle_bud_length / along.length())
  fraction = margin + (1.0 - 2.0 * margin) * @rng.float()
  from.plus(along.times(fraction)).nearest_spot() else panic("an edge lies within the grid")
}

// Lengthens the edge after a point, and splits it at `spot` once it's long enough.
fn Growth.grow(edit self, id: Size, spot: Spot, rate: F64) {
  (next, length) = (@loops.nodes[id].next, @length_after(id))
  @bodies[id].lengthen(length, rate)

  // A long edge forgets nothing, since its corner may be far from where it's growing.
  if length <= @scale.forgetting_length { @bodies[id].forget(rate, @bodies[next], @rng.float()) }
  if not @is_ready_to_split(id) or not @loops.insert_after(id, spot) { return }

  added = @bodies[id].split(Vector.at(spot), @bodies[next])
  @bodies.push(added)
  @ancestries.push(child_of(Parents { before: id, after: next }, @ancestries, @ticks))
}

fn Growth.is_ready_to_split(self, id: Size) -> Bool {
  (body, next) = (@bodies[id], @loops.nodes[id].next)
  length = min(@length_after(id), body.rest_length)
  if not (@is_starting_point(id) and @is_starting_point(next)) {
    return length > @scale.grown_split_length
  }

  // A finely drawn line would have to grow several times over before any of its edges was long.
  drawn_length = max(body.drawn.distance_to(@bodies[next].drawn), @scale.least_drawn_length)
  length > @scale.starting_split_length or body.rest_length > first_split_growth * drawn_length
}

fn child_of(parents: Parents, ancestries: [Ancestry], born: Size) -> Ancestry {
  (before, after) = (ancestries[parents.before], ancestries[parents.after])
  generation = max(before.generation, after.generation) + 1
  Ancestry { born, parents, generation, founder: before.founder }
}

fn Growth.length_after(self, id: Size) -> F64 {
  @bodies[id].position.distance_to(@bodies[@loops.nodes[id].next].position)
}

fn Growth.is_starting_point(self, id: Size) -> Bool { @ancestries[id].parents is none }
