// A notebook holds one system, every route that's been tried on it, and the step that's showing.
import ../math/echelon { is_reduced }
import ../math/matrix { Matrix, is_move }
import ../math/method { finish }
import ../math/move { Move }
import ../math/outcome { Outcome, outcome_of }
import ../math/route { Route, Step, every_route_ends_at_the_same_matrix }

// A route is worked out to its end at once, but its steps are only written in as they're visited.
pub data Attempt { route: Route, written: Size } where written <= route.steps.size

// A student's move, and how many steps came before it.
pub data Turn { position: Size, move: Move }

type NoSuchRoute {}

// The first attempt is the method's own, and stays as something to compare the others with.
pub type Notebook {
  pub readonly attempts: List<Attempt>,
  pub readonly chosen: Size,
  pub readonly position: Size,
}
  claim @chosen < @attempts.size and @position <= @attempts[@chosen].written
  // Every route goes from the same system to the same reduced matrix.
  claim every attempt in @attempts {
    attempt.route.start() == @attempts[0].route.start()
      and attempt.route.end() == @attempts[0].route.end()
      and is_reduced(attempt.route.end())
  }
  claim every method { @system() == old @system() }

pub fn Notebook.new(system: Matrix) -> Notebook {
  claim result.system() == system

  var by_method = Route(system)
  finish(edit by_method)
  Notebook { attempts: [Attempt { route: by_method, written: 0 }], chosen: 0, position: 0 }
}

pub fn Notebook.system(self) -> read Matrix { @attempts[0].route.start() }

pub fn Notebook.route(self) -> read Route { @attempts[@chosen].route }

pub fn Notebook.matrix(self) -> read Matrix { @route().matrices[@position] }

pub fn Notebook.length(self) -> Size { @route().steps.size }

pub fn Notebook.is_at_end(self) -> Bool { @position == @length() }

pub fn Notebook.last_step(self) -> read Step? { @route().steps[..@position].last() }

pub fn Notebook.next_step(self) -> read Step? { @route().steps.get(@position) }

pub fn Notebook.outcome(self) -> Outcome {
  claim result.answers(@system())

  outcome_of(@route())
}

// A position past either end of the route stops at that end.
pub fn Notebook.go_to(edit self, attempt: Size, position: Int) {
  require attempt < @attempts.size

  @chosen = attempt
  @position = position.clamp(0, @attempts[attempt].route.steps.size)
  @attempts[attempt].written = max(@attempts[attempt].written, @position)
}

// Makes the student's move on the matrix that's showing, and lets the method finish from there.
pub fn Notebook.play(edit self, move: Move) {
  claim succeeds == move.is_legal((old self).matrix().height())
  claim if fails {
    identical(self, old self)
  } else {
    is_move((old self).matrix(), move, @matrix())
  }

  // Nothing that's been written in the notebook is lost.
  claim every i, earlier in old @attempts {
    i < @attempts.size
      and earlier.written <= @attempts[i].written
      and every step in 0..earlier.written {
        @attempts[i].route.steps[step] == earlier.route.steps[step]
      }
  }

  detour = take_over(@route(), @position, move)
  is_still_writing = @chosen > 0 and @position == @attempts[@chosen].written and not @is_at_end()
  position = @position + 1
  if is_still_writing {
    @attempts[@chosen] = Attempt { route: detour, written: position }
    @position = position
  } else if @attempts.find_where(attempt => attempt.route == detour) is some(same) {
    @go_to(same, position)
  } else {
    @attempts.push(Attempt { route: detour, written: position })
    @go_to(@attempts.size - 1, position)
  }
}

// Adds the route on which the student took these turns, and the method made all the other moves.
pub fn Notebook.replay(edit self, turns: [Turn], written: Size) {
  last = turns.last() else fail NoSuchRoute {}
  var detour = @attempts[0].route
  for turn in turns {
    if turn.position > detour.steps.size { fail NoSuchRoute {} }
    detour = take_over(detour, turn.position, turn.move)
  }

  @attempts.push(Attempt { route: detour, written: 0 })
  @go_to(@attempts.size - 1, max(written, last.position + 1))
}

pub fn Notebook.erase(edit self, attempt: Size) {
  require 0 < attempt < @attempts.size

  if @chosen == attempt { @go_to(0, 0) }
  if @chosen > attempt { @chosen -= 1 }
  _ = @attempts.remove(attempt)
}

fn take_over(from: Route, position: Size, move: Move) -> Route {
  proved require is_reduced(from.end()) and position <= from.steps.size
  claim succeeds == move.is_legal(from.start().height())
  claim if succeeds {
    result.start() == from.start()
      and result.end() == from.end()
      and position < result.steps.size
      and is_move(from.matrices[position], move, result.matrices[position + 1])
      and every step in 0..position { result.steps[step] == from.steps[step] }
  }

  if move.refusal(from.start().height()) is some(refusal) { fail refusal }
  var detour = from.up_to(position)
  detour.push(move, :student)
  finish(edit detour)
  proof every_route_ends_at_the_same_matrix(detour, from)
  detour
}
