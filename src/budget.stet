// How large a fixture may be.

pub type Limit = Int where it >= 1
pub data Budget { rows: Limit? = none, bytes: Limit? = none }
