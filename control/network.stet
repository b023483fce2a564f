// The network check, which asks the modem whether a signal is our own satellite's.
//
// Each signal that the dish stops for is put on trial, until the modem confirms it or it gets some
// other verdict. The search passes over one that has failed for a while. `aim` is always where our
// satellite is expected.
import ./aim { Aim, Gyros, Miss, Offset, Pose }
import ./places { Places }
import ./scan { BeamWidth }

// A signal that's lost may be ours, so the dish waits 4 seconds for it, but a neighbour that comes
// and goes mustn't hold up the search. One that's being heard gets 6, so that a scan can finish.
const max_ticks_unheard = 400
const max_ticks_heard = 600

// A rejected signal is passed over for 2 minutes. Then it's tried again, in case it's ours after
// all.
const rejection_ticks = 12_000

// A signal that's given up is passed over for just under the minute between the search's first two
// sweeps. Where ours is expected, it's only until the spiral is clear of it.
const given_up_ticks = 5500
const given_up_at_aim_ticks = 200

// A signal that the dish is following, but that the modem hasn't confirmed. It has an aim of its
// own, so that the driver goes on expecting our satellite where it did.
pub type Trial {
  pub readonly aim: Aim,
  // Where the dish waits while it isn't scanning, from that aim.
  pub readonly resting_place: Offset = Offset {},
  // How long the modem has had to confirm it.
  pub readonly identifying_ticks: Size = 0,
  // How long it has taken to home in, or to wait for a signal that was lost.
  homing_ticks: Size = 0,
}

// How a trial ends, if the modem doesn't confirm it.
pub type Verdict =
  | rejected  // The modem had its whole wait.
  | given_up  // The dish couldn't stay on the signal for that long.
  | dropped   // There's nothing new to remember about it.

pub type NetworkCheck {
  pub readonly trial: Trial? = none,
  pub readonly rejected: Places = Places(),
  // How many signals have been rejected since ours was last confirmed, or they were forgotten.
  pub readonly rejections: Int = 0,
  pub readonly given_up: Places = Places(),
  // The ticks of this lock since the modem last said yes.
  pub readonly denied_ticks: Size = 0,
  // Whether this outage began with the modem's noes.
  was_lock_denied: Bool = false,
}

pub fn NetworkCheck.new() -> NetworkCheck { NetworkCheck {} }

pub fn NetworkCheck.start_trial(edit self, aim: Aim) { @trial = Trial { aim } }

// The aim of the signal that's on trial, for its scan to move.
pub fn NetworkCheck.trial_aim(self) -> edit Aim? {
  edit trial = @trial else return none
  trial.aim
}

// Keeps a trial's aim where it is in the sky, as the deck turns.
pub fn NetworkCheck.carry_trial(edit self, gyros: Gyros) {
  if edit @trial is some(trial) { trial.aim = trial.aim.carried(gyros) }
}

// A trial whose scan meets a blocked sector waits just there, so that a strong signal can reopen
// it. A few readings on each circle would take longer than the trial has.
pub fn NetworkCheck.rest_at(edit self, dish: Pose) {
  if edit @trial is some(trial) { trial.resting_place = trial.aim.miss_of(dish).offset }
}

// One whose scan is cut short anywhere else waits on its aim.
pub fn NetworkCheck.rest_in_middle(edit self) {
  if edit @trial is some(trial) { trial.resting_place = Offset {} }
}

// Spends a tick of a trial on homing in, or on waiting for its signal. One in which it's held up
// doesn't count.
pub fn NetworkCheck.wait_for_fix(edit self, is_heard: Bool, is_held_up: Bool) -> Verdict? {
  edit trial = @trial else return none
  max_ticks = if is_heard { max_ticks_heard } else { max_ticks_unheard }
  if trial.homing_ticks >= max_ticks { return :given_up }
  if not is_held_up { trial.homing_ticks += 1 }
  none
}

// Spends a tick of a trial on the modem, which has `wait` of them to say yes.
pub fn NetworkCheck.wait_for_modem(edit self, aim: Aim, wait: Size, beam: BeamWidth) -> Verdict? {
  edit trial = @trial else return none
  if trial.identifying_ticks >= wait { return :rejected }

  // A rejected signal can stop the search from outside its place, if it's strong or the gyros
  // drift.
  is_new = trial.identifying_ticks == 0
  if is_new and @rejected.recognize(trial.seen_from(aim).offset, beam) { return :dropped }
  trial.identifying_ticks += 1
  none
}

// This is for a trial whose aim has moved far. Between two satellites the signal is level, and the
// modem's wait may have begun there.
pub fn NetworkCheck.wait_for_modem_afresh(edit self) {
  if edit @trial is some(trial) { trial.identifying_ticks = 0 }
}

// Ends a trial on the modem's yes, and moves the aim to its signal.
pub fn NetworkCheck.confirm(edit self, edit aim: Aim, beam: BeamWidth) {
  trial = @trial.take() else return
  @rejected.move_aim(aim, trial.aim, beam)
  @rejections = 0
  @given_up = Places()
  @was_lock_denied = false
  aim = trial.aim
}

pub fn NetworkCheck.end_trial(edit self, verdict: Verdict, aim: Aim, beam: BeamWidth) {
  trial = @trial.take() else return
  place = trial.seen_from(aim)
  match verdict {
    :rejected => {
      @rejected.add(place.offset, rejection_ticks)
      @rejections = @rejections.saturating_add(1)
    }
    :given_up => {
      is_at_aim = place.distance <= beam
      @given_up.add(place.offset, if is_at_aim { given_up_at_aim_ticks } else { given_up_ticks })
    }
    :dropped => {}
  }
}

fn Trial.seen_from(self, aim: Aim) -> Miss { aim.miss_of(@aim.pose_at(Offset {})) }

pub fn NetworkCheck.drop_trial(edit self) { @trial = none }

// Drops any trial, and forgets the signals that have failed theirs.
pub fn NetworkCheck.forget_signals(edit self) {
  @trial = none
  @rejected = Places()
  @rejections = 0
  @given_up = Places()
}

// Lets a tick pass for the signals that are passed over.
pub fn NetworkCheck.count_tick(edit self) {
  @rejected.count_tick()
  @given_up.count_tick()
}

// Whether a search should take no notice of what the dish hears. A trial waits for its own signal,
// wherever that is.
pub fn NetworkCheck.passes_over(self, dish: Pose, aim: Aim, beam: BeamWidth) -> Bool {
  if @trial is not none { return false }
  direction = aim.miss_of(dish).offset
  @rejected.covers(direction, beam) or @given_up.covers(direction, beam)
}

// Counts the modem's noes to a lock, and returns true if this one completes the wait and so ends
// it. No restart takes that long, so another signal may have carried the dish off.
pub fn NetworkCheck.count_denial(edit self, is_denied: Bool, restart_wait: Size) -> Bool {
  @denied_ticks = if is_denied { min(@denied_ticks + 1, restart_wait) } else { 0 }
  if @denied_ticks < restart_wait { return false }
  @was_lock_denied = true
  true
}

// The count belongs to one lock.
pub fn NetworkCheck.forget_denials(edit self) { @denied_ticks = 0 }

// Ours may be in clear view at the aim, and only be passed over because the modem is at fault.
pub fn NetworkCheck.doubts_modem(self, beam: BeamWidth) -> Bool {
  @was_lock_denied or @rejected.covers(Offset {}, beam)
}
