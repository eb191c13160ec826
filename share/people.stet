// The great-grandmother is at the top of every tree, under this id.
pub const grandma_id = "grandma"
