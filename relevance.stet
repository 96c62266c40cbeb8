// Separates an item's appeal from the advantage of its position, using logs of displayed lists and
// clicks, and says where the logs can't tell them apart.

pub module

import ./model/chance
import ./model/click_log
import ./model/curve
import ./model/fitting
import ./model/grouping

pub type ClickLog = click_log.ClickLog
pub type Counts = click_log.Counts
pub type NoSuchPosition = click_log.NoSuchPosition

pub type Options = fitting.Options
pub type LinkClicks = grouping.LinkClicks
pub type Model = fitting.Model
pub type NotSettled = curve.NotSettled

pub type Chance = chance.Chance
pub type Ratio = chance.Ratio
pub type Group = fitting.Group
pub type CurvePoint = fitting.CurvePoint
pub type Appeal = fitting.Appeal
pub type Estimate = fitting.Estimate
pub type Ranking = fitting.Ranking

pub type Caution = fitting.Caution
pub type Range = fitting.Range
pub type Verdict = fitting.Verdict
