// Comparing versions takes time in proportion to the ingredients and to the square of the cooks.
pub const max_ingredients = 30
pub const max_relatives = 100

// Anyone can make an account, so without this one person could fill the server.
pub const max_recipes = 200

pub const max_steps = 20
pub const max_step_length = 500
