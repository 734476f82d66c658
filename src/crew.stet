// Shares out jobs among solvers of one deck, with one solver for each core. Each keeps what it has
// learned from job to job.
import parallel
import ./deck { Deck }
import ./game { Game }
import ./solver { Solver }

pub type Crew<n> { idle: List<Solver<n>> }

pub spec fn Crew.is_sound_for<n>(self, deck: Deck) -> Bool {
  @idle.size > 0 and every solver in @idle { solver.is_sound_for(deck) }
}

pub fn Crew.new<n>(game: Game, cores: Int) -> Crew<n> {
  require cores > 0
  claim result.is_sound_for(game.deck)

  Crew { idle: List.filled(cores, Solver<n>(game)) }
}

// Lends one of the solvers, for work that can't be shared out.
pub fn Crew.solver<n>(self) -> edit Solver<n> { @idle[0] }

// Hands over all of the solvers, until they're given back.
pub fn Crew.take_solvers<n>(edit self) -> List<Solver<n>> { replace(edit @idle, []) }

pub fn Crew.take_back<n>(edit self, take solver: Solver<n>) { @idle.push(solver) }

// Returns the result of a job for each item, in the items' order.
pub fn Crew.map<n, T, R: Owned>(
  edit self,
  items: [T],
  run: pure fn(edit Solver<n>, T) -> R,
) -> List<R> {
  var (_, results) = @work_through(
    (0, List<(Int, R)>()),
    next: (edit agenda) => {
      agenda.0 += 1
      if agenda.0 <= items.size { agenda.0 - 1 } else { none }
    },
    run: (edit solver, take at) => (at, run(edit solver, items[at])),
    finish: (edit agenda, take result) => agenda.1.push(result),
  )

  results.sort_by(result => result.0)
  var ordered = List<R>()
  for (_, result) in take results { ordered.push(result) }
  ordered
}

// Does each job that `next` takes from the agenda, and gives the result to `finish`. Jobs start in
// order, and may end in any order.
pub fn Crew.work_through<n, A: Owned, J: Owned, R: Owned>(
  edit self,
  take agenda: A,
  next: pure fn(edit A) -> J?,
  run: pure fn(edit Solver<n>, take J) -> R,
  finish: pure fn(edit A, take R),
) -> A {
  cores = @idle.size
  (done, idle) = parallel.work_through(
    (agenda, replace(edit @idle, [])),
    at_once: cores,
    next: (edit state) => {
      job = try next(edit state.0)
      (job, state.1.pop() else panic("there's a solver for each job that's running"))
    },
    run: (take started) => {
      var solver = take started.1
      result = run(edit solver, take started.0)
      (result, solver)
    },
    finish: (edit state, take ended) => {
      finish(edit state.0, take ended.0)
      state.1.push(take ended.1)
    },
  )

  @idle = idle
  done
}
