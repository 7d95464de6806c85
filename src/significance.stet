// The significance level. A p that's at most this is significant.
pub type Alpha = F64 where 0.0 < it < 1.0, "must be above 0 and below 1"
