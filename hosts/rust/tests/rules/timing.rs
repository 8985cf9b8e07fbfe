//! When a fold has its crease, if nothing stops it.

use stet_carton::Fold;

pub trait Timing {
    /// The tick in which it reaches its target.
    fn arrival(&self) -> u32;
    /// The last tick in which it has its crease.
    fn release(&self) -> u32;
    fn is_turning(&self, tick: u32) -> bool;
    /// Whether it's turning its crease in a tick, or holding it.
    fn is_active(&self, tick: u32) -> bool;
    /// How much of its turn it has made by the end of a tick, from 0 to 1.
    fn progress(&self, tick: u32) -> f64;
}

impl Timing for Fold {
    fn arrival(&self) -> u32 {
        self.start + self.ticks
    }

    fn release(&self) -> u32 {
        self.arrival() + self.hold
    }

    fn is_turning(&self, tick: u32) -> bool {
        self.start < tick && tick <= self.arrival()
    }

    fn is_active(&self, tick: u32) -> bool {
        self.start < tick && tick <= self.release()
    }

    fn progress(&self, tick: u32) -> f64 {
        (f64::from(tick.saturating_sub(self.start)) / f64::from(self.ticks)).min(1.0)
    }
}
