// A notebook holds one system, every route that's been tried on it, and the step that's showing.
import ../math/echelon { is_reduced }
import ../math/matrix { Matrix, is_move }
import ../math/method { carry_on, finish, reduce }
import ../math/move { Move }
import ../math/outcome { Outcome, outcome_of }
import ../math/route { Route, Step, every_route_ends_at_the_same_matrix }

// A route is worked out to its end at once, but its steps are only written in as they're visited.
pub data Attempt { route: Route, written: Size } where written <= route.steps.size

// A student's move, and how many steps came before it.
pub data Turn { position: Size, move: Move }

type NoSuchRoute {}

// The first attempt is the method's own, and stays as something to compare the others with.
pub type Notebook {
  pub readonly attempts: List<Attempt>,
  pub readonly chosen: Size,
  pub readonly position: Size,
}
  claim @chosen < @attempts.size and @position <= @attempts[@chosen].written
  // Every route goes from the same system to the same reduced matrix.
  claim every attempt in @attempts {
    attempt.route.start() == @attempts[0].route.start()
      and attempt.route.end() == @attempts[0].route.end()
      and is_reduced(attempt.route.end())
  }
  claim every method { @system() == old @system() }
  claim every method { @attempts[0].route == old @attempts[0].route }
  claim every method except [erase] { keeps_what_is_written(old @attempts, @attempts) }
  // No route is ever listed twice, unless a link lists it twice.
  claim every method except [replay] {
    if are_distinct(old @attempts) { are_distinct(@attempts) }
  }

pub spec fn are_distinct(attempts: [Attempt]) -> Bool {
  every later in 0..attempts.size {
    every earlier in 0..later {
      not attempts[earlier].route.is_same_as(attempts[later].route)
    }
  }
}

pub spec fn keeps_what_is_written(before: [Attempt], after: [Attempt]) -> Bool {
  every i, earlier in before {
    i < after.size and earlier.written <= after[i].written and every step in 0..earlier.written {
      after[i].route.steps[step] == earlier.route.steps[step]
    }
  }
}

pub fn Notebook.new(system: Matrix) -> Notebook {
  claim result.system() == system and result.attempts.size == 1

  Notebook { attempts: [Attempt { route: reduce(system), written: 0 }], chosen: 0, position: 0 }
}

pub fn Notebook.system(self) -> read Matrix { @attempts[0].route.start() }

pub fn Notebook.route(self) -> read Route { @attempts[@chosen].route }

pub fn Notebook.matrix(self) -> read Matrix { @route().matrices[@position] }

pub fn Notebook.length(self) -> Size { @route().steps.size }

pub fn Notebook.is_at_end(self) -> Bool { @position == @length() }

pub fn Notebook.last_step(self) -> read Step? { @route().steps[..@position].last() }

pub fn Notebook.next_step(self) -> read Step? { @route().steps.get(@position) }

pub fn Notebook.outcome(self) -> Outcome {
  claim result.answers(@system())

  outcome_of(@route())
}

// A position past either end of the route stops at that end.
pub fn Notebook.go_to(edit self, attempt: Size, position: Int) {
  require attempt < @attempts.size
  spec before = (old @attempts)[attempt]
  claim @chosen == attempt and @position == max(0, min(position, before.route.steps.size))

  // The steps up to there are written in, and nothing else changes.
  claim @attempts.size == old @attempts.size
  claim every i, earlier in old @attempts {
    @attempts[i].route == earlier.route
      and @attempts[i].written
        == if i == attempt { max(earlier.written, @position) } else { earlier.written }
  }

  @chosen = attempt
  @position = position.clamp(0, @attempts[attempt].route.steps.size)
  @attempts[attempt].written = max(@attempts[attempt].written, @position)
}

// Makes the student's move on the matrix that's showing, and lets the method finish from there.
// If that route is listed already, this goes to it. Otherwise it takes the open route's place if
// the student is carrying on with that, and is added to the list if not.
pub fn Notebook.play(edit self, move: Move) {
  spec before = old self
  claim succeeds == move.is_legal(before.matrix().height())
  claim if fails { identical(self, before) } else { is_move(before.matrix(), move, @matrix()) }

  // The move is written down as the student's, after the steps that led up to it.
  claim if succeeds {
    @arrived_by(before.route().steps[..before.position] + [Step { move, author: :student }], before)
  }

  // This says where the route is in the list, and that the others are left alone.
  claim if succeeds and not @is_on_route_of(before) {
    @chosen == if before.is_carrying_on() { before.chosen } else { before.attempts.size }
  }

  claim @attempts.size == max(before.attempts.size, @chosen + 1)
  claim every i, earlier in before.attempts { i == @chosen or @attempts[i] == earlier }

  var detour = branch_off(@route(), @position, move)
  finish(edit detour)
  proof every_route_ends_at_the_same_matrix(detour, @route())
  position = @position + 1
  place = if @is_carrying_on() { @chosen } else { @attempts.size }
  listed = @include(Attempt { route: detour, written: position }, place)
  @go_to(listed, position)
}

// The student is at the last written step of a route of their own, partway along it. What's ahead
// is only the method's plan, so a move here loses nothing by replacing it. Anywhere else, they'd
// lose steps that are written, a route that's finished, or the method's own.
fn Notebook.is_carrying_on(self) -> Bool {
  @chosen > 0 and @position == @attempts[@chosen].written and not @is_at_end()
}

// Lets the method finish these moves of the student's, and goes to the step where they leave off.
pub fn Notebook.follow(edit self, begun: Route) {
  require begun.start() == @system()
  claim @arrived_by(begun.steps, old self) and @route().matrices[..@position + 1] == begun.matrices

  // Every route stays as it was, and there's one more at most. With no moves, there's no more.
  claim every i, earlier in old @attempts { @attempts[i].route == earlier.route }
  claim @attempts.size <= old @attempts.size + min(begun.steps.size, 1)

  if begun.steps.is_empty() {
    @go_to(0, 0)
    return
  }

  var whole = begun
  finish(edit whole)
  proof every_route_ends_at_the_same_matrix(whole, @attempts[0].route)
  listed = @include(Attempt { route: whole, written: 0 }, @attempts.size)
  @go_to(listed, begun.steps.size)
}

// These are the steps up to the one that's showing. A route keeps the wording that it was first
// made in, so one that `before` had may word them another way. Any other has them word for word.
pub spec fn Notebook.arrived_by(self, steps: [Step], before: Notebook) -> Bool {
  @position == steps.size and every i, step in steps {
    listed = @route().steps[i]
    if @is_on_route_of(before) { listed.is_same_as(step) } else { listed == step }
  }
}

// The open route was already there in `before`, at the same place in the list.
pub spec fn Notebook.is_on_route_of(self, before: Notebook) -> Bool {
  @chosen < before.attempts.size and before.attempts[@chosen].route == @route()
}

// Adds the route on which the student took these turns, and the method made all the other moves.
pub fn Notebook.replay(edit self, turns: [Turn], written: Size) {
  claim if fails { identical(self, old self) }
  claim every i, earlier in old @attempts { @attempts.get(i) == earlier }
  claim if succeeds {
    @chosen == old @attempts.size and @attempts.size == @chosen + 1
  }

  claim if succeeds { has_turns(@route(), turns) }

  last = turns.last() else fail NoSuchRoute {}
  var detour = copy @attempts[0].route, settled = 0
  for done, turn in turns {
    invariant detour.start() == @attempts[0].route.start()
    invariant has_turns(detour, turns[..done])
      and every earlier in turns[..done] { earlier.position < settled }

    // Finishing after every turn would make a long route very slow to open.
    carry_on(edit detour, turn.position)
    if not (settled <= turn.position <= detour.steps.size) { fail NoSuchRoute {} }
    detour = branch_off(detour, turn.position, turn.move)
    settled = turn.position + 1
  }

  finish(edit detour)
  proof every_route_ends_at_the_same_matrix(detour, @attempts[0].route)
  @attempts.push(Attempt { route: detour, written: 0 })
  @go_to(@attempts.size - 1, max(written, last.position + 1))
}

pub spec fn has_turns(route: Route, turns: [Turn]) -> Bool {
  every turn in turns {
    route.steps.get(turn.position) == Step { move: turn.move, author: :student }
  }
}

// Adds whatever another notebook on the same system has that this one doesn't.
pub fn Notebook.take_in(edit self, other: Notebook) {
  proved require other.system() == @system()
  claim @chosen == old @chosen and @position == old @position
  claim every theirs in other.attempts { includes(@attempts, theirs) }

  for theirs in other.attempts {
    proof every_route_ends_at_the_same_matrix(theirs.route, @attempts[0].route)
    _ = @include(theirs, @attempts.size)
  }
}

// Returns where the route is listed. If it isn't yet, it goes at `place`, which is the end of the
// list or else has a route that it replaces.
fn Notebook.include(edit self, take extra: Attempt, place: Size) -> Size {
  proved require extra.route.start() == @system() and extra.route.end() == @attempts[0].route.end()
  proved require place == @attempts.size
    or (0 < place < @attempts.size and keeps_what_is_written([@attempts[place]], [extra]))
  claim @chosen == old @chosen and @position == old @position
  claim includes(@attempts, extra)
  claim result < @attempts.size <= old @attempts.size + 1
    and @attempts[result].route.is_same_as(extra.route)
  claim every i, earlier in old @attempts { i == place or @attempts[i].route == earlier.route }

  if @attempts.find_where(attempt => attempt.route.is_same_as(extra.route)) is some(same) {
    @attempts[same].written = max(@attempts[same].written, extra.written)
    return same
  }

  if place < @attempts.size { @attempts[place] = extra } else { @attempts.push(extra) }
  place
}

pub spec fn includes(attempts: [Attempt], wanted: Attempt) -> Bool {
  any attempt in attempts {
    attempt.route.is_same_as(wanted.route) and attempt.written >= wanted.written
  }
}

pub fn Notebook.erase(edit self, attempt: Size) {
  require 0 < attempt < @attempts.size
  claim @attempts == (old @attempts).without(attempt)
  claim if old @chosen == attempt {
    @chosen == 0 and @position == 0
  } else {
    @attempts[@chosen] == (old @attempts)[old @chosen] and @position == old @position
  }

  if @chosen == attempt { @go_to(0, 0) }
  if @chosen > attempt { @chosen -= 1 }
  _ = @attempts.remove(attempt)
}

// Follows a route for `position` steps, and then has this move of the student's.
fn branch_off(from: Route, position: Size, move: Move) -> Route {
  proved require position <= from.steps.size
  claim succeeds == move.is_legal(from.start().height())
  claim if succeeds {
    result.start() == from.start()
      and result.steps == from.steps[..position] + [Step { move, author: :student }]
      and is_move(from.matrices[position], move, result.matrices[position + 1])
  }

  if move.refusal(from.start().height()) is some(refusal) { fail refusal }
  var detour = from.up_to(position)
  detour.push(move, :student)
  detour
}
