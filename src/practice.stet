// A run that's taken over from a tape. It isn't recorded, and only reads the tape.
import ./floor { Heading }
import ./game { Game }
import ./tape { Tape }
import ./tunnel { seconds, ticks_per_second }

const run_up_time = 3 * ticks_per_second

// The player takes over at the tick `from`, once `run_up` more ticks have gone by. Until then `run`
// follows the tape, and `chosen` is the last way that the player has steered.
pub type Practice {
  pub readonly tape: Frozen<Tape>,
  pub readonly from: Size,
  pub readonly run: Game,
  pub readonly run_up: Size = run_up_time,
  pub readonly is_paused: Bool = false,
  chosen: Heading? = none,
}
  claim if @run_up > 0 { @tape.shows(@run) and @run.now == max(@from - @run_up, 0) }
  claim every method { identical(@tape, old @tape) and @from == old @from }

pub fn Practice.new(take tape: Frozen<Tape>, from: Size) -> Practice {
  require from <= tape.length()

  claim result.from == from and result.run_up == seconds(3)

  Practice { run: tape.picture(run_up_tick(from, run_up_time)), tape, from }
}

// Where the tape has less than a whole run-up, its first picture is held.
fn run_up_tick(from: Size, run_up: Size) -> Size { max(from - run_up, 0) }

pub fn Practice.try_again(edit self) { self = Practice.new(@tape, @from) }

// The run-up's count of 3, 2, 1.
pub fn Practice.count(self) -> Int? {
  if @run_up > 0 { @run_up.ceil_div(ticks_per_second) } else { none }
}

pub fn Practice.is_moving(self) -> Bool { not @is_paused and not @run.is_over() }

pub fn Practice.toggle_pause(edit self) {
  if not @run.is_over() { @is_paused = not @is_paused }
}

pub fn Practice.steer(edit self, heading: Heading) {
  if not @is_moving() { return }
  if @run_up > 0 { @chosen = heading } else { @run.steer(heading) }
}

pub fn Practice.can_swap(self) -> Bool { @is_moving() and @run_up == 0 and @run.can_swap() }

pub fn Practice.ask_for_swap(edit self) {
  claim if @run_up == 0 and not @is_paused and (old @run).can_swap() {
    @run.wants_swap
  } else {
    identical(self, old self)
  }

  if @can_swap() { @run.ask_for_swap() }
}

pub fn Practice.tick(edit self) {
  claim @run_up == if (old self).is_moving() { max(old @run_up - 1, 0) } else { old @run_up }

  // **The player takes over with everything as it stood,** and sets off as chosen, if at all.
  claim if old @run_up > 0 and @run_up == 0 {
    @run.now == @from
      and @tape.leads_to(@run)
      and not @run.wants_swap
      and if @chosen is some(heading) { @run.heading == heading } else { @tape.shows(@run) }
  }

  if not @is_moving() { return }
  if @run_up == 0 { return @run.tick() }

  @run_up -= 1
  @tape.wind(edit @run, run_up_tick(@from, @run_up))
  if @run_up == 0 and @chosen is some(heading) { @run.steer(heading) }
}
