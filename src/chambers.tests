// What's really going on inside a fake detector, on the bench or in the rack.
pub data Chamber { running: Int = 0, holds: Text? = none }

// No detector holds two counts, and no sample is in two detectors.
pub fn are_sound(chambers: [Chamber]) -> Bool {
  held = chambers.filter_map(chamber => chamber.holds)
  chambers.all(chamber => chamber.running <= 1) and Set.of(held).size == held.size
}
