// Separates an item's appeal from the advantage of its position, using logs of displayed lists and
// clicks, and says where the logs can't tell them apart.

pub module

import ./model/click_log

pub type ClickLog = click_log.ClickLog
pub type Counts = click_log.Counts
pub type NoSuchPosition = click_log.NoSuchPosition
