// The network check, which asks the modem whether a signal is our own satellite's.
part of dish

// A rejected signal is passed over for this long. Then it's tried again, in case it's ours after
// all.
const rejection_ticks = 2 * 60 * ticks_per_second

// A signal that's given up without a verdict is passed over for just under the minute between the
// search's first two sweeps. Where ours is expected, it's only until the spiral is clear of it.
const given_up_ticks = 55 * ticks_per_second
const given_up_at_aim_ticks = 2 * ticks_per_second

fn Driver.check_network(edit self, sensors: Sensors) {
  spec is_confirmed = old @link is :identifying and sensors.hears_network
  spec is_unconfirmed = old @link is :identifying and not sensors.hears_network
  spec waited = (old self).ticks_identifying()
  spec is_rejected = is_unconfirmed and waited >= (old @settings).identify_wait

  claim @link
    == if is_confirmed {
      :locked
    } else if @trial is none and old @trial is not none and (old @link).is_scanning() {
      :searching
    } else {
      old @link
    }

  claim @rejections
    == if is_confirmed {
      0
    } else if is_rejected {
      (old @rejections).saturating_add(1)
    } else {
      old @rejections
    }

  claim if is_confirmed {
    if @last_sent is some(sent) { @cable.winding == sent.azimuth } else { true }
  } else {
    @aim == old @aim and @cable == old @cable
  }

  claim if @trial is not none {
    old @trial is not none
      and not is_rejected
      and @followed_aim() == (old self).followed_aim()
      and @ticks_identifying() == waited + Int(is_unconfirmed)
  } else {
    not is_unconfirmed or is_rejected or waited == 0
  }

  claim if is_confirmed or @link == old @link {
    @scan == old @scan and @heard_ticks == old @heard_ticks
  } else {
    @scan == Scan() and @heard_ticks == 0
  }

  claim if old @trial is none { @search == old @search }
  claim if (old @link).is_looking()
      and (@is_meter_stuck() or skyline.blocks_permanently(@skyline, sensors.dish)) {
    @trial is none
  }

  @rejected.count_tick()
  @given_up.count_tick()
  trial = @trial else return
  if @link is :identifying and sensors.hears_network {
    @confirm(trial.aim)
  } else if @link is :identifying {
    @wait_for_modem(trial)
  } else if @link is not :unwinding {
    @wait_for_fix(trial, sensors)
  }
}

fn Driver.wait_for_modem(edit self, trial: Trial) {
  proved require @trial == trial

  if trial.identifying_ticks >= @settings.identify_wait { return @reject(trial) }

  // A rejected signal can stop the search from outside its place, if it's strong or the gyros
  // drift.
  is_new = trial.identifying_ticks == 0
  if is_new and @rejected.recognize(@place_of(trial), @settings.beam_width) { return @end_trial() }
  @trial = Trial { ..trial, identifying_ticks: trial.identifying_ticks + 1 }
}

fn Driver.wait_for_fix(edit self, trial: Trial, sensors: Sensors) {
  proved require @trial == trial

  if @is_meter_stuck() { return @end_trial() }
  if trial.has_taken_too_long(is_heard: @link is :acquiring)
      or skyline.blocks_permanently(@skyline, sensors.dish) {
    return @give_up(trial)
  }

  // Like the spiral, a trial waits for the motors, and for a strong signal to reopen a sector.
  if @is_keeping_up and (@link is :acquiring or not @is_worth_stopping(sensors)) {
    @trial = Trial { ..trial, homing_ticks: trial.homing_ticks + 1 }
  }
}

fn Driver.reject(edit self, trial: Trial) {
  @rejected.add(@place_of(trial), rejection_ticks)
  @rejections = @rejections.saturating_add(1)
  @end_trial()
}

fn Driver.give_up(edit self, trial: Trial) {
  is_at_aim = @aim.miss_of(trial.aim.pose_at(Offset {})).distance <= @settings.beam_width
  @given_up.add(@place_of(trial), if is_at_aim { given_up_at_aim_ticks } else { given_up_ticks })
  @end_trial()
}

fn Driver.place_of(self, trial: Trial) -> Offset {
  @aim.miss_of(trial.aim.pose_at(Offset {})).offset
}

// The search takes a step, so that nothing can stop it at the same point again and again.
fn Driver.end_trial(edit self) {
  if @link.is_scanning() { @drop_lock(:searching) }
  @trial = none
  @search.advance(@settings.beam_width)
}

fn Driver.confirm(edit self, found: Aim) {
  proved require not @is_returning

  @link = :locked
  @rejected.move_aim(@aim, found, @settings.beam_width)
  @given_up = Places()
  @rejections = 0
  @was_lock_denied = false
  @aim = found
  @trial = none
  @search = Search()

  // The search may have reached the signal on another turn of the cable than the expected place's.
  if @last_sent is some(sent) { @cable.take_up(sent.azimuth) }
}

// The modem doesn't hear our network in the signal that the dish is locked on.
fn Driver.is_denied(self, sensors: Sensors) -> Bool {
  @settings.checks_network and @link is :locked and not sensors.hears_network
}

// Ours may be in clear view at the aim, and only be passed over because the modem is at fault.
fn Driver.doubts_modem(self) -> Bool {
  @settings.checks_network
    and (@was_lock_denied or @rejected.covers(Offset {}, @settings.beam_width))
}

fn Driver.passes_over(self, dish: Pose) -> Bool {
  if not @settings.checks_network or @trial is not none { return false }
  direction = @aim.miss_of(dish).offset
  @rejected.covers(direction, @settings.beam_width)
    or @given_up.covers(direction, @settings.beam_width)
}
