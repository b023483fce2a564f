// What a trial's outcome does to the link, the aim and the search. The network check's own rules
// are in control/network.stet.
part of dish

fn Driver.check_network(edit self, sensors: Sensors) {
  spec is_confirmed = old @link is :identifying and sensors.hears_network
  spec is_unconfirmed = old @link is :identifying and not sensors.hears_network
  spec waited = (old self).ticks_identifying()
  spec is_rejected = is_unconfirmed and waited >= (old @settings).identify_wait

  claim @link
    == if is_confirmed {
      :locked
    } else if @has_ended_trial_since(old self) and (old @link).is_scanning() {
      :searching
    } else {
      old @link
    }

  claim @network.rejections
    == if is_confirmed {
      0
    } else if is_rejected {
      (old @network.rejections).saturating_add(1)
    } else {
      old @network.rejections
    }

  claim if is_confirmed {
    if @last_sent is some(sent) { @cable.winding == sent.azimuth } else { true }
  } else {
    @aim == old @aim and @cable == old @cable
  }

  claim if @network.trial is not none {
    old @network.trial is not none
      and not is_rejected
      and @followed_aim() == (old self).followed_aim()
      and @ticks_identifying() == waited + Int(is_unconfirmed)
  } else {
    not is_unconfirmed or is_rejected or waited == 0
  }

  claim if is_confirmed or @link == old @link {
    @scan == old @scan and @heard_ticks == old @heard_ticks
  } else {
    @scan == Scan() and @heard_ticks == 0
  }

  claim @network.denied_ticks == old @network.denied_ticks
  claim if old @network.trial is none { @search == old @search }
  claim if (old @link).is_looking()
      and (@is_meter_stuck() or skyline.blocks_permanently(@skyline, sensors.dish)) {
    @network.trial is none
  }

  @network.count_tick()
  if @network.trial is none or @link is :unwinding { return }
  if @link is :identifying and sensors.hears_network { return @confirm() }
  if @continue_trial(sensors) is some(verdict) { @end_trial(verdict) }
}

fn Driver.continue_trial(edit self, sensors: Sensors) -> Verdict? {
  if @link is :identifying {
    return @network.wait_for_modem(@aim, @settings.identify_wait, @settings.beam_width)
  }

  if @is_meter_stuck() { return :dropped }
  if skyline.blocks_permanently(@skyline, sensors.dish) { return :given_up }

  // Like the spiral, a trial waits for the motors, and for a strong signal to reopen a sector.
  is_heard = @link is :acquiring
  is_held_up = not @is_keeping_up or (not is_heard and @is_worth_stopping(sensors))
  @network.wait_for_fix(is_heard, is_held_up)
}

// The search takes a step, so that nothing can stop it at the same point again and again.
fn Driver.end_trial(edit self, verdict: Verdict) {
  proved require not @is_returning

  if @link.is_scanning() { @drop_lock(:searching) }
  @network.end_trial(verdict, @aim, @settings.beam_width)
  @search.advance(@settings.beam_width)
}

fn Driver.confirm(edit self) {
  proved require not @is_returning

  @network.confirm(edit @aim, @settings.beam_width)
  @link = :locked
  @search = Search()

  // The search may have reached the signal on another turn of the cable than the expected place's.
  if @last_sent is some(sent) { @cable.take_up(sent.azimuth) }
}

// The modem doesn't hear our network in the signal that the dish is locked on.
fn Driver.is_denied(self, sensors: Sensors) -> Bool {
  @settings.checks_network and @link is :locked and not sensors.hears_network
}
