// Days and seasons, as the farm counts them.
import time { Date }

// A date that the service accepts. The range catches a mistyped year.
pub type Day = Date where 2000 <= it.year <= 2999
