// A route is a run of legal moves, with the matrix before and after each of them.
import ./echelon { is_reduced }
import ./matrix { Cell, Matrix, are_equivalent, inverse_leads_back, is_move }
import ./move { Move }

// The method's pivot is the entry that it's using to clear a column.
pub type Author = student | method(pivot: Cell)
pub data Step { move: Move, author: Author }

// Whether they have the same author and the same move, however that's written.
pub fn Step.is_same_as(self, other: Step) -> Bool {
  @author == other.author and @move.plainest() == other.move.plainest()
}

pub type Route { pub readonly matrices: List<Matrix>, pub readonly steps: List<Step> }
  claim @matrices.size == @steps.size + 1
  claim every i in 0..@steps.size { is_move(@matrices[i], @steps[i].move, @matrices[i + 1]) }
  claim every i in 0..@matrices.size { are_equivalent(@matrices[0], @matrices[i]) }

pub fn Route.new(start: Matrix) -> Route {
  claim result.matrices == [start]

  Route { matrices: [start], steps: [] }
}

pub fn Route.start(self) -> read Matrix { @matrices[0] }

pub fn Route.end(self) -> read Matrix { @matrices[@steps.size] }

pub fn Route.is_same_as(self, other: Route) -> Bool {
  claim result == (@retraces(other) and other.retraces(self))

  if @matrices != other.matrices { return false }
  for i, step in @steps {
    if not step.is_same_as(other.steps[i]) { return false }
  }

  true
}

pub fn Route.push(edit self, move: Move, author: Author) {
  proved require move.is_legal(@end().height())
  claim @steps == old @steps + [Step { move, author }]
  claim is_move(old @end(), move, @end())
  claim @continues(old self)

  next = @end().after(move)
  @matrices.push(next)
  @steps.push(Step { move, author })
}

// The route's first `count` steps.
pub fn Route.up_to(self, count: Size) -> Route {
  require count <= @steps.size
  claim result.steps.size == count and @continues(result)

  Route { matrices: @matrices[..count + 1], steps: @steps[..count] }
}

pub fn Route.append(edit self, rest: Route) {
  proved require rest.start() == @end()
  claim @steps == old @steps + rest.steps and @end() == rest.end()
  claim @continues(old self)

  @matrices.extend(rest.matrices[1..])
  @steps.extend(rest.steps)
}

// The way back, on which the student undoes each move.
pub fn Route.reversed(self) -> Route {
  claim result.start() == @end() and result.end() == @start()
  claim result.is_by_student()

  var back = Route(@end())
  for i in reverse 0..@steps.size {
    step = Step { move: @steps[i].move.inverse(), author: :student }
    proof inverse_leads_back(@matrices[i], @steps[i].move, @matrices[i + 1], step.move)
    back.append(Route { matrices: [@matrices[i + 1], @matrices[i]], steps: [step] })
  }

  back
}

pub spec fn Route.is_by_student(self) -> Bool {
  every step in @steps { step.author == :student }
}

// Whether legal moves, however many, lead from one matrix to the other.
pub spec fn leads_to(from: Matrix, to: Matrix) -> Bool {
  any route: Route { route.start() == from and route.end() == to }
}

pub spec fn Route.continues(self, earlier: Route) -> Bool {
  earlier.steps.size <= @steps.size
    and (every i in 0..earlier.steps.size { @steps[i] == earlier.steps[i] })
    and every i in 0..earlier.matrices.size { @matrices[i] == earlier.matrices[i] }
}

// This is like `continues`, but a move may be written another way.
pub spec fn Route.retraces(self, earlier: Route) -> Bool {
  earlier.steps.size <= @steps.size
    and (every i in 0..earlier.steps.size { @steps[i].is_same_as(earlier.steps[i]) })
    and every i in 0..earlier.matrices.size { @matrices[i] == earlier.matrices[i] }
}

// This holds whoever chose the moves.
pub proof fn every_route_ends_at_the_same_matrix(a: Route, b: Route) {
  require a.start() == b.start(), is_reduced(a.end()), is_reduced(b.end())
  claim a.end() == b.end()

  echelon.reduced_form_is_unique(a.end(), b.end())
}
