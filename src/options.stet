// What a caller can choose for a driver.

import ./planning { Costs }

pub type Positive = Int where it >= 1

pub data Options {
  // A guest's revoked pages are sent as a batch once there are this many, or as many as its held
  // pages leave room for, or once `max_delay` has passed since a poll first saw one of them and the
  // guest's devices are keeping up.
  batch_size: Positive = 512,
  max_delay: Duration = 100us,
  // The most pages that one guest may have revoked and not yet reusable.
  max_backlog: Positive = 65_536,
  // How long a device or the guard may go without progress, and how long a drain should take.
  timeout: Duration = 100ms,
  costs: Costs = Costs {},
}
