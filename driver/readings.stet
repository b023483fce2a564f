// The first half of a tick, which brings all that the driver knows up to date.
part of dish

// Brings the meter, the aim, the cable, the link, the network check and the skyline up to date.
fn Driver.take_readings(edit self, sensors: Sensors) {
  spec heard = (old self).after_following(sensors)
  spec five_minutes = 5 * 60 * ticks_per_second

  claim (@link is :unwinding) == (old @link is :unwinding or @has_unwound_since(old self))
  claim @outage_ticks
    == if @link is :locked { 0 } else { min(old @outage_ticks + 1, 2 * ticks_per_second) }

  // No signal steers a dish that's parked or on its way back.
  claim (@link is :parked) == (old @link is :parked)
  claim if @link is :parked { @skyline == old @skyline }
  claim if @link is :parked or @is_returning { @aim == (old @aim).carried(sensors.gyros) }

  // The modem's yes locks a signal that's being identified, on the turn of the cable that the dish
  // is on. That's rejected just when the wait is over. Only one that's been rejected already is
  // left sooner, and that's before its wait begins.
  spec is_confirmed = heard.link is :identifying and sensors.hears_network
  spec is_unconfirmed = heard.link is :identifying and not sensors.hears_network
  spec waited = heard.ticks_identifying()
  spec is_rejected = is_unconfirmed and waited >= heard.settings.identify_wait
  claim (@link is :locked) == (heard.link is :locked or is_confirmed)
  claim @has_confirmed_since(old self) == is_confirmed
  claim if @link is :locked { sensors.signal >= @settings.lock_level }
  claim if @settings.checks_network and @link is not :locked {
    @aim == (old @aim).carried(sensors.gyros)
  }

  claim if @link is :identifying {
    is_unconfirmed and not is_rejected and @ticks_identifying() == waited + 1
  } else if is_unconfirmed {
    @network.trial is none and @link is :searching | :blocked and (is_rejected or waited == 0)
  } else {
    @network.trial is none or @ticks_identifying() == waited
  }

  claim @network.rejections
    == if is_confirmed {
      0
    } else if is_rejected {
      (old @network.rejections).saturating_add(1)
    } else {
      old @network.rejections
    }

  claim if is_confirmed and @last_sent is some(sent) { @cable.winding == sent.azimuth }

  // Its noes to a lock are counted, and `follow_signal` ends the lock on the last.
  claim @network.denied_ticks == if @is_denied(sensors) { old @network.denied_ticks + 1 } else { 0 }
  claim @network.denied_ticks < @settings.restart_wait

  // Otherwise it undoes nothing that `follow_signal` claims, except that a trial may be dropped.
  claim is_confirmed or (@aim == heard.aim and @cable == heard.cable)
  claim @uncertainty == heard.uncertainty and @meter == (old self).meter_after(sensors)
  claim if @has_ended_trial_since(heard) and not is_confirmed {
    @link is :searching | :blocked and (@heard_ticks == 0 or @heard_ticks == heard.heard_ticks)
  } else {
    (@link is :acquiring) == (heard.link is :acquiring)
      and @scan == heard.scan
      and @heard_ticks == heard.heard_ticks
  }

  claim if (old @skyline).blocks(sensors.dish) or (old self).finds_meter_stuck(sensors) {
    @has_ignored_signal_since(old self, sensors.gyros)
  }

  // A trial can't hold the search on a stuck meter, or inside a permanent obstruction.
  claim if (old self).finds_meter_stuck(sensors)
      or skyline.blocks_permanently(old @skyline, sensors.dish) {
    @network.trial is none or @link is :unwinding
  }

  // Only silence in the first 5 minutes after a lock teaches the skyline anything, and a gyro at
  // full scale ends those early.
  claim @coast_ticks
    == if @link is :locked {
      0
    } else if is_at_full_scale(sensors.gyros) {
      five_minutes
    } else {
      min(old @coast_ticks + 1, five_minutes)
    }

  claim if @coast_ticks >= five_minutes or sensors.signal >= @settings.lock_level or @is_returning {
    skyline.has_learned_nothing(@skyline, old @skyline)
  }

  // One outage blocks nothing. A place has to have been dark in an earlier one too.
  claim every pose: Pose {
    if @skyline.blocks(pose) and not (old @skyline).blocks(pose) {
      skyline.was_dark_before(old @skyline, pose)
    }
  }

  // It takes a lock to end an outage, and make it an earlier one.
  claim every pose: Pose {
    if skyline.was_dark_before(@skyline, pose) and not skyline.was_dark_before(old @skyline, pose) {
      @link is :locked
    }
  }

  // Nothing is forgotten but what `follow_signal` forgets.
  claim skyline.has_same_permanent_marks(@skyline, old @skyline)
  claim every pose: Pose {
    if heard.skyline.blocks(pose) { @skyline.blocks(pose) }
  }

  sight = @follow_signal(sensors)
  prove self == heard
  prove @coast_ticks == old @coast_ticks and @outage_ticks == old @outage_ticks
  if @settings.checks_network { @check_network(sensors) }
  if @link is not :locked { @network.forget_denials() }

  // These sum up the tick so far, so that the prover needn't follow each path through it again.
  prove @coast_ticks == old @coast_ticks and @outage_ticks == old @outage_ticks
  prove (@link is :locked) == (heard.link is :locked or is_confirmed)
  prove (@link is :parked) == (old @link is :parked)
  prove (@link is :unwinding) == (heard.link is :unwinding)
  prove @network.denied_ticks == if @is_denied(sensors) { old @network.denied_ticks + 1 } else { 0 }

  @track_outage(sensors, sight)
  if @link.is_looking() { @search_or_wait(sight) }
}

// Does all that the gyros, the counters and the signal call for, and ends a lock that the modem has
// denied for too long. A trial's outcome is left to `check_network`. Returns where our satellite is
// expected.
fn Driver.follow_signal(edit self, sensors: Sensors) -> Pose {
  spec fix = (old self).fix_from(sensors)

  claim result.elevation.abs() <= turn / 4
  claim @meter == (old self).meter_after(sensors)
  claim (@link is :unwinding)
    == (old @link is :unwinding or @cable.has_lost_a_turn_since(old @cable))

  claim (@link is :parked) == (old @link is :parked)
  claim if @link is :parked { @skyline == old @skyline and @cable == old @cable }
  claim if @link is :parked or @is_returning {
    @aim == (old @aim).carried(sensors.gyros) and @search == old @search
  }

  // With traffic, only the cable's limit starts an unwind, until there's been no lock for 2
  // seconds.
  claim if sensors.has_traffic
      and old @outage_ticks < 2 * ticks_per_second
      and @cable.has_lost_a_turn_since(old @cable) {
    (old @cable).azimuth_for(@cable.winding).abs() > @settings.cable_limit - degrees(1)
  }

  // Only a close fix gives a lock. It's kept until there's an unwind, a reading that can't be
  // trusted, the last no of the modem's wait, or a fix that's over a quarter of a beam out. With
  // the check on, the link is identifying instead, unless it was locked already, and nothing moves
  // the aim meanwhile.
  spec is_scanned = (old self).can_scan(sensors) and not (old self).hears_last_no(sensors)
  claim (@link is :identifying | :locked)
    == (is_scanned
      and @link is not :unwinding
      and if fix is some(off) {
        4 * angle.hypot(off.right, off.up) <= @settings.beam_width
      } else {
        old @link is :identifying | :locked
      })

  claim if @settings.checks_network and old @link is not :locked {
    @link is not :locked
  } else {
    @link is not :identifying
  }

  claim if @settings.checks_network and @link is not :locked {
    @aim == (old @aim).carried(sensors.gyros)
  }

  claim @ticks_identifying() == (old self).ticks_identifying()
    or (@link is :acquiring and @ticks_identifying() == 0)

  // A scan that goes on has counted the modem's no to a lock, or started the count again.
  claim if @link is :identifying | :locked {
    @network.denied_ticks == (if @is_denied(sensors) { old @network.denied_ticks + 1 } else { 0 })
      and @network.denied_ticks < @settings.restart_wait
  }

  // The uncertainty starts again from each fix, and grows on every other tick.
  claim @uncertainty
    == if is_scanned and @link is not :unwinding and fix is some(off) {
      (old @uncertainty).after_fix(
        angle.hypot(off.right, off.up),
        old @scan.waited,
        old @link is :acquiring,
      )
    } else {
      (old @uncertainty).after_tick()
    }

  // A search ends on the tenth strong reading in a row, and never sooner.
  spec is_heard = (old self).hears_satellite(sensors)
  claim if @link is :searching | :blocked | :unwinding {
    @heard_ticks == if is_heard and @link is not :unwinding { old @heard_ticks + 1 } else { 0 }
  }

  claim if old @link is :searching | :blocked and @link is not :unwinding {
    (@link is :acquiring) == (is_heard and old @heard_ticks >= 9)
  }

  claim if (old @skyline).blocks(sensors.dish) or (old self).finds_meter_stuck(sensors) {
    @link is not :acquiring | :identifying | :locked
      and @has_only_coasted_since(old self, sensors.gyros)
      and @scan == Scan()
  }

  claim skyline.has_learned_nothing(@skyline, old @skyline)
  claim every pose: Pose {
    if skyline.was_dark_before(@skyline, pose) { skyline.was_dark_before(old @skyline, pose) }
  }

  // An obstruction is only forgotten on a strong reading from behind it, and over any permanent
  // part. A reading from near its top takes it down to 3 degrees below the dish, and no further.
  claim skyline.has_same_permanent_marks(@skyline, old @skyline)
  claim every pose: Pose {
    if (old @skyline).blocks(pose) and not @skyline.blocks(pose) {
      (old @skyline).blocks(sensors.dish)
        and not skyline.blocks_permanently(old @skyline, sensors.dish)
        and skyline.is_same_sector(pose, sensors.dish)
        and (pose.elevation >= sensors.dish.elevation - degrees(3)
          or skyline.is_far_below_top(old @skyline, sensors.dish))
        and sensors.signal >= Int(@settings.lock_level) + 200
        and not (old self).finds_meter_stuck(sensors)
    }
  }

  @meter.read(sensors.signal, @settings.stuck_run)
  @aim = @aim.carried(sensors.gyros)
  @network.carry_trial(sensors.gyros)
  @uncertainty = @uncertainty.after_tick()
  sight = @aim.pose_at(Offset {})
  if @link is :parked { return sight }
  if @cable.follow(sight.azimuth, @unwinding_cost(sensors, sight)) or @link is :unwinding {
    @drop_lock(:unwinding)
  } else {
    @listen(sensors)
  }

  sight
}
