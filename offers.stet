// Learns what price or incentive to offer from yes-or-no answers.

pub module
