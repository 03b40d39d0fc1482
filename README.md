# Vehicle Model Acceptance

An HTTP service that compares simulated driving maneuvers with test track recordings, and approves a
vehicle model only for the conditions that its evidence covers.
