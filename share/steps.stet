// A version's method, as it's saved and shown.
import ./limits { max_step_length, max_steps }

pub type Step = Text where 1 <= it.char_count() <= max_step_length
pub type Steps = List<Step> where it.size <= max_steps
