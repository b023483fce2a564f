// A signal that the dish is following, but that the modem hasn't confirmed. It has an aim of its
// own, so that the driver goes on expecting our satellite where it did.
import ./aim { Aim }

pub data Trial {
  aim: Aim,
  // How long the modem has had to confirm it.
  identifying_ticks: Size = 0,
}
