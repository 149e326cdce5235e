// What's chosen when a catalog is created.

// This is far more than a file can hold. It only keeps the sum of places and reserves a Size.
const max_list_size = 1 << 48

pub type Places = Int where 1 <= it <= max_list_size
pub type Reserves = Int where 0 <= it <= max_list_size
pub type Threshold = Int where it >= 2

// A shortlist has `places` suggestions, and up to `reserves` more books behind them. A prefix has
// one while it covers at least `threshold` titles.
pub data Settings { places: Places, reserves: Reserves, threshold: Threshold }

pub fn Settings.capacity(self) -> Size { @places + @reserves }
