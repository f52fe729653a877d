// Gives busy designers equal shares of the workers.
//
// The work queue mostly serves slices in the order that they came, so eight runs would get eight
// turns. This limits how many slices each designer has there at a time.
import cores
import error
import server/slots

pub shared port Busy = BusyDesigners { add_run, remove_run, count }

// How many runs each has in progress.
pub type BusyDesigners { runs: Map<Text, Int> = Map() }

// Its designer is busy until it's dropped.
pub unique type BusyRun { designer: Text } cleanup Busy.remove_run(designer)

pub fn BusyDesigners.new() -> BusyDesigners { BusyDesigners {} }

pub fn BusyDesigners.add_run(edit self, designer: Str) -> BusyRun {
  @runs.increment(designer)
  BusyRun { designer }
}

pub fn BusyDesigners.remove_run(edit self, designer: Str) {
  edit runs = @runs.get(designer) else panic("a run is added before it's removed")
  runs -= 1
  if runs == 0 { _ = @runs.swap_remove(designer) }
}

pub fn BusyDesigners.count(self) -> Size { @runs.size }

// Calls `queue_slice` once the run's designer has room for another slice.
pub fn BusyRun.within_share<R>(self, queue_slice: fn() -> R fails error.Error) -> R {
  done = slots.run_when_free(
    @designer,
    () => max_slices(cores.count(), Busy.count()),
    forever,
    queue_slice,
  )
  done else fail error.unavailable("the run was interrupted")
}

// A designer leaves one worker for each busy colleague. In a crowd that's one slice each, so they
// take turns, and otherwise the queue gives a free worker to whoever has the fewest.
fn max_slices(workers: Int, busy: Size) -> Int { max(workers - (busy - 1), 1) }

expect max_slices(4, 1) == 4 and max_slices(4, 2) == 3 and max_slices(4, 64) == 1
